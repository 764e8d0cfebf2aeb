// The game that's being played: its phase, its tries, and all that changes them.
import ./advice
import ./best
import ./calendar { Night, ticks_per_day }
import ./clock
import ./holds
import ./month { Month, Seed }
import ./saves
import ./signal { Call }
import ./tries { Tries }
import ./unfinished

pub type Phase = title | playing | paused | finished

pub var phase = Phase.title

// Behind the title, this is a month that plays itself.
pub var tries = demonstration()
pub live current = @tries.current

// This changes at each retry, return and handing on, when what was painted of the old try is stale.
pub live landing_count = @tries.history.landings.size

// The chart is shown just when the month is over, and no hold or press lasts outside of play.
tested claim (@phase == :finished) == @current.is_over()
tested claim @phase == :playing or not (holds.is_held or holds.has_new_press)

pub live call: Call = if @phase == :title {
  advice.obedient_call(@current)
} else if holds.is_held {
  :rise
} else {
  :sink
}

// It begins part of the way through a night, so that there's a trail to see at once.
fn demonstration() -> Tries {
  var shown = Month(1)
  for _ in 0..330 { shown.advance(advice.obedient_call(shown)) }
  Tries(shown)
}

pub fn random_seed() -> Seed { 1 + Random.below(month.last_seed) }

// Begins a month that's handed nothing, whatever its sea.
pub action start(seed: Seed) {
  skip if running

  if not await unfinished.may_drop(@tries, hands_on: false) { return }

  // The month that's on the screen has been given up already, but the title shows none.
  fresh = Tries(Month(seed))
  if not await saves.may_replace(if @phase == :title { fresh } else { @tries }) { return }
  take_up(fresh)
  save()
}

pub action start_over() {
  skip if running

  if not await unfinished.may_drop(@tries, hands_on: true) { return }
  if not await saves.may_replace(@tries) { return }
  @tries.start_over()
  clock.reset()
  play()
  save()
}

pub fn carry_on() {
  if saves.open() is some(saved) { take_up(saved) }
}

pub action resume() {
  skip if running

  if await saves.may_replace(@tries) { play() }
}

pub action go_back(night: Night) {
  skip if running

  if not await saves.may_replace(@tries) { return }
  @tries.go_back(night)
  clock.reset()
  play()
  save()
}

pub action return_to_earlier() {
  skip if running

  if not await saves.may_replace(@tries) { return }
  @tries.swap()
  clock.reset()
  if @current.is_over() { return finish() }
  enter(:paused)
  save()
}

fn take_up(take chosen: Tries) {
  @tries = chosen
  clock.reset()
  if @current.is_over() { finish() } else { play() }
}

fn play() {
  enter(:playing)
  Window.focus("sea")
}

pub fn pause() {
  if @phase != :playing { return }
  enter(:paused)
  save()
}

fn finish() {
  enter(:finished)
  match @tries.score() {
    some(:without_retries(alive)) => best.raise_without_retries(alive)
    some(:with_retries(alive)) => best.raise_with_retries(alive)
    none => {}
  }

  save()
}

fn save() {
  saves.write(@tries)
  best.save()
}

// A release may go unheard once the sea is covered or gone, so no hold outlasts a phase.
fn enter(next: Phase) {
  @phase = next
  holds.clear()
}

task pause_when_away {
  loop {
    await Window.wait_for(["blur", "visibilitychange"])
    pause()

    // Room may have been made since a record failed to save, and the tab may be about to close.
    best.save()
  }
}

task keep_time {
  run while @phase is :title | :playing
  restart on @phase

  if @phase == :title and Window.matches_media("(prefers-reduced-motion: reduce)") { return }
  await clock.run(pass_time)
}

fn pass_time(ticks: Int) {
  for _ in 0..ticks {
    @tries.advance(if holds.take_press() { :rise } else { @call })
    if @phase == :playing and @current.tick() % ticks_per_day == 0 { save() }
  }

  if not @current.is_over() { return }
  if @phase == :title { @tries = demonstration() } else { finish() }
}
