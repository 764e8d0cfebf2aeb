// The game that's being played: its phase, its tries, and all that changes them.
import ./advice
import ./best
import ./calendar { Night, ticks_per_day }
import ./clock
import ./holds
import ./month { Month, Seed }
import ./saves
import ./signal { Call }
import ./tries { Tries }
import ./unfinished

pub type Phase = title | playing | paused | finished

pub var phase = Phase.title

// Behind the title, this is a month that plays itself.
pub var tries = demonstration()
pub live current = @tries.current

// This goes up at each change of try, when whatever was painted of the old one is stale.
pub var try_changes = 0

// The chart is shown just when the month is over, and no hold or press lasts outside of play.
tested claim (@phase == :finished) == @current.is_over()
tested claim @phase == :playing or not (holds.is_held or holds.has_new_press)

pub live call: Call = if @phase == :title {
  advice.obedient_call(@current)
} else if holds.is_held {
  :rise
} else {
  :sink
}

// It begins part of the way through a night, so that there's a trail to see at once.
fn demonstration() -> Tries {
  var shown = Month(1)
  for _ in 0..330 { shown.advance(advice.obedient_call(shown)) }
  Tries(shown)
}

pub fn random_seed() -> Seed { 1 + Random.below(month.last_seed) }

pub fn carry_on() {
  if saves.open() is some(saved) { take_up(saved, is_saved: true) }
}

// Begins a month that's handed nothing, whatever its sea.
pub action start(seed: Seed) {
  skip if running

  if not await unfinished.may_drop(@tries, hands_on: false) { return }

  // The month that's on the screen has been given up already, but the title shows none.
  fresh = Tries(Month(seed))
  if not await saves.may_replace(if @phase == :title { fresh } else { @tries }) { return }
  take_up(fresh, is_saved: false)
}

pub action start_over() {
  skip if running

  if not await unfinished.may_drop(@tries, hands_on: true) { return }
  if not await saves.may_replace(@tries) { return }
  @tries.start_over()
  show_new_try(:playing)
}

pub action go_back(night: Night) {
  skip if running

  if not await saves.may_replace(@tries) { return }
  @tries.go_back(night)
  show_new_try(:playing)
}

pub action return_to_earlier() {
  skip if running

  if not await saves.may_replace(@tries) { return }
  @tries.swap()
  show_new_try(:paused)
}

fn take_up(take chosen: Tries, is_saved: Bool) {
  @tries = chosen
  show_new_try(:playing, is_saved: is_saved)
}

// Every change of try ends here. One that's over goes to its chart, and any other to `next`.
fn show_new_try(next: Phase, is_saved: Bool = false) {
  @try_changes += 1
  clock.reset()
  if @current.is_over() { return finish() }
  enter(next)
  if not is_saved { save() }
}

pub action resume() {
  skip if running

  if await saves.may_replace(@tries) { enter(:playing) }
}

pub fn pause() {
  if @phase != :playing { return }
  enter(:paused)
  save()
}

fn finish() {
  enter(:finished)
  match @tries.score() {
    some(:without_retries(alive)) => best.raise_without_retries(alive)
    some(:with_retries(alive)) => best.raise_with_retries(alive)
    none => {}
  }

  save()
}

fn save() {
  saves.write(@tries)
  best.save()
}

fn enter(next: Phase) {
  @phase = next

  // A release may go unheard once the sea is covered or gone, so no hold outlasts a phase.
  holds.clear()
  if next == :playing { Window.focus("sea") }
}

task pause_when_away {
  loop {
    await Window.wait_for(["blur", "visibilitychange"])
    pause()

    // Room may have been made since a record failed to save, and the tab may be about to close.
    best.save()
  }
}

task keep_time {
  run while @phase is :title | :playing
  restart on @phase

  if @phase == :title and Window.matches_media("(prefers-reduced-motion: reduce)") { return }
  await clock.run(pass_time)
}

fn pass_time(ticks: Int) {
  for _ in 0..ticks {
    @tries.advance(if holds.take_press() { :rise } else { @call })
    if @phase == :playing and @current.tick() % ticks_per_day == 0 { save() }
  }

  if not @current.is_over() { return }
  if @phase == :title { @tries = demonstration() } else { finish() }
}
