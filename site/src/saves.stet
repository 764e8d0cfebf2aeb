// The saved month, and the guard against replacing one that the player would miss. app.stet claims
// that the page never goes around `may_replace`.
import storage
import widgets/dialog
import ./given_up { GivenUp }
import ./recording { Recording }
import ./tries { Tries }
import ./watcher { watcher }

const empty_save = Recording { seed: 1, spells: [], is_over: false }

live slot = storage.slot("month", empty_save)
live stored = watcher("month", empty_save)

// A save that this tab was free to replace, until it has had the room to do so.
var given_up = GivenUp.nothing()

// What the title offers to carry on from.
pub live found = @slot.found

pub fn open() -> Tries? {
  @slot.read_again()
  @found?.replay_tries()
}

pub fn write(tries: Tries) {
  @slot.set(recording.record_tries(tries))
  if not @slot.has_failed { @given_up = GivenUp.nothing() }
}

// Asks the player, unless all that's saved is part of `known`. Other tabs can save during any
// question, so this has to be the last one that its caller asks.
pub fn may_replace(known: Tries) -> Bool {
  loop {
    latest = newest()
    if @given_up.has(latest) { return true }
    if not (latest.is_part_of(known) or await ask_to_replace(latest)) { return false }
    if newest() == latest {
      @given_up.remember(latest)
      return true
    }
  }
}

fn newest() -> Recording {
  @stored.read_again()
  @stored.value
}

fn ask_to_replace(latest: Recording) -> Bool {
  detail = if latest.is_over {
    "Your last chart will be lost."
  } else {
    "It has reached night {latest.night()} in sea {latest.seed}, and will be lost."
  }

  await dialog.confirm(
    "Replace the saved month?",
    detail: if latest.earlier is none { detail } else { "{detail} So will the earlier try." },
    accept: "Replace it",
    is_destructive: true,
  )
}
