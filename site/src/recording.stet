// A month follows from its seed and the player's calls, so those are all that has to be saved.
import json { Json }
import ./calendar { Night, month_ticks }
import ./month { Month, Seed }
import ./signal { Call }

type Ticks = Int where 0 <= it <= month_ticks

// The spells are silences and calls by turns, beginning with a silence.
pub data Recording { seed: Seed, spells: List<Ticks>, is_over: Bool }
pub Recording is Json

pub fn record(played: Month) -> Recording {
  var spells: List<Ticks> = [0]
  for sounding in played.soundings[1..] {
    if sounding.call != call_in(spells.size - 1) { spells.push(0) }
    spells[spells.size - 1] += 1
  }

  Recording { seed: played.seed, spells, is_over: played.is_over() }
}

pub fn Recording.replay(self) -> Month {
  var played = Month(@seed)
  for spell, ticks in @spells {
    for _ in 0..ticks { played.advance(call_in(spell)) }
  }

  played
}

pub fn Recording.night(self) -> Night { calendar.night_of(@spells.sum(ticks => Int(ticks))) }

fn call_in(spell: Int) -> Call {
  if spell % 2 == 0 { :sink } else { :rise }
}

test "a replay is the month that was recorded" (seed: Seed, calls: List<Call>) {
  var played = Month(seed)
  for call in calls { played.advance(call) }
  expect record(played).replay() == played
}

test "a month that begins with a call has an empty first silence" {
  var played = Month(7)
  for call in [Call.rise, :rise, :sink] { played.advance(call) }
  expect record(played) == Recording { seed: 7, spells: [0, 2, 1], is_over: false }
}
