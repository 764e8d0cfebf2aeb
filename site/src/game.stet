// The game that's being played, and its clock.
import browser
import router
import widgets/dialog
import ./advice
import ./best
import ./calendar { Night, ticks_per_day }
import ./logbook
import ./month { Month, Seed }
import ./saves
import ./signal { Call }
import ./tries { Tries }

pub type Phase = title | playing | paused | finished

pub table Pace | label: Str | ticks_per_second: F64 {
  gentle       | "Gentle"   | 12.0
  steady       | "Steady"   | 20.0
  swift        | "Swift"    | 36.0
}

// The call lasts until every finger and key has been let go.
pub type Hold = pointer(id: Int) | key(name: Text)

// A stalled tab gets no frames, and the swarm shouldn't pay for the gap.
const longest_frame_ms = 250.0

pub var phase = Phase.title
pub var pace = Pace.steady

// Behind the title, this is a month that plays itself.
pub var tries = demonstration()
pub live current = @tries.current

// This changes at each retry, return and handing on, when what was painted of the old try is stale.
pub live landing_count = @tries.history.landings.size

// How much of the next tick has passed.
pub var progress = 0.0

var holds = Set<Hold>()

// Whether a press has begun since the last tick, even one that's already been let go.
var has_new_press = false

// The chart is shown just when the month is over, and no hold or press lasts outside of play.
tested claim (@phase == :finished) == @current.is_over()
tested claim @phase == :playing or (@holds.is_empty() and not @has_new_press)

// Once a month is on the screen, the address never names another sea.
tested claim @phase == :title
  or router.query("sea") is none
  or router.query("sea") == "{@current.seed}"

pub live call: Call = if @phase == :title {
  advice.obedient_call(@current)
} else if @holds.is_empty() {
  :sink
} else {
  :rise
}

// It begins part of the way through a night, so that there's a trail to see at once.
fn demonstration() -> Tries {
  var shown = Month(1)
  for _ in 0..330 { shown.advance(advice.obedient_call(shown)) }
  Tries(shown)
}

pub fn random_seed() -> Seed { 1 + Random.below(month.last_seed) }

// An address such as ?sea=42 chooses the weather.
pub fn first_seed() -> Seed {
  asked = router.query("sea")?.to_int() else return random_seed()
  Seed.of(asked) else random_seed()
}

// Begins a month that's handed nothing, whatever its sea.
pub action start(seed: Seed) {
  skip if running

  if not await may_drop_try(hands_on: false) { return }

  // The month that's on the screen has been given up already, but the title shows none.
  fresh = Tries(Month(seed))
  if not await saves.may_replace(if @phase == :title { fresh } else { @tries }) { return }
  take_up(fresh)
  save()
}

pub action start_over() {
  skip if running

  if not await may_drop_try(hands_on: true) { return }
  if not await saves.may_replace(@tries) { return }
  @tries.start_over()
  @progress = 0.0
  play()
  save()
}

pub fn carry_on() {
  if saves.open() is some(saved) { take_up(saved) }
}

pub action resume() {
  skip if running

  if await saves.may_replace(@tries) { play() }
}

pub action go_back(night: Night) {
  skip if running

  if not await saves.may_replace(@tries) { return }
  @tries.go_back(night)
  @progress = 0.0
  play()
  save()
}

pub action return_to_earlier() {
  skip if running

  if not await saves.may_replace(@tries) { return }
  @tries.swap()
  @progress = 0.0
  if @current.is_over() { return finish() }
  enter(:paused)
  save()
}

// Asks the player, if a new month would drop the unfinished try that they left for this chart.
fn may_drop_try(hands_on: Bool) -> Bool {
  left = @tries.try_at_risk(hands_on) else return true
  await dialog.confirm(
    "Give up your unfinished try?",
    detail: logbook.stopping_place(left),
    accept: "Give it up",
    is_destructive: true,
  )
}

fn take_up(take chosen: Tries) {
  @tries = chosen
  @progress = 0.0
  if @current.is_over() { finish() } else { play() }
}

fn play() {
  enter(:playing)
  Window.focus("sea")
}

pub fn pause() {
  if @phase != :playing { return }
  enter(:paused)
  save()
}

fn finish() {
  enter(:finished)
  match @tries.score() {
    some(:without_retries(alive)) => best.raise_without_retries(alive)
    some(:with_retries(alive)) => best.raise_with_retries(alive)
    none => {}
  }

  save()
}

fn save() {
  saves.write(@tries)
  best.save()
}

// A release may go unheard once the sea is covered or gone, so no hold outlasts a phase.
fn enter(next: Phase) {
  @phase = next
  @holds = Set<Hold>()
  @has_new_press = false
}

pub fn choose_pace(chosen: Pace) { @pace = chosen }

pub fn hold(what: Hold, is_repeat: Bool = false) {
  if @phase != :playing { return }
  @holds.add(what)
  if not is_repeat { @has_new_press = true }
}

pub fn release(what: Hold) { @holds.swap_remove(what) }

// An address that has a sea follows the month on the screen, so that it can be shared.
task name_the_sea {
  run while @phase != :title and router.query("sea") is not none
  restart on @current.seed, router.url

  address = URL(window.location.href)
  address.search_params.set("sea", "{@current.seed}")

  // A browser leaves a fragment's backslashes as they are, but a link can't have any.
  link = safe_href(address.search + address.hash.replace(`\`, "%5C"))
  router.replace(link else panic("an encoded query and fragment make a safe link"))
}

task pause_when_away {
  loop {
    await Window.wait_for(["blur", "visibilitychange"])
    pause()

    // Room may have been made since a record failed to save, and the tab may be about to close.
    best.save()
  }
}

task keep_time {
  run while @phase is :title | :playing
  restart on @phase

  if @phase == :title and Window.matches_media("(prefers-reduced-motion: reduce)") { return }
  var last_frame = await Window.next_frame()
  loop {
    now = await Window.next_frame()
    pass_time(min(now - last_frame, longest_frame_ms) / 1000.0)
    last_frame = now
  }
}

fn pass_time(seconds: F64) {
  @progress += seconds * @pace.ticks_per_second
  while @progress >= 1.0 {
    @progress -= 1.0
    @tries.advance(if @has_new_press { :rise } else { @call })
    @has_new_press = false
    if @phase == :playing and @current.tick() % ticks_per_day == 0 { save() }
  }

  if not @current.is_over() { return }
  if @phase == :title { @tries = demonstration() } else { finish() }
}
