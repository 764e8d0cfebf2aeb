// A month follows from its seed and the player's calls, so those are all that has to be saved.
import json { Json }
import ./calendar { Night, month_ticks }
import ./history { History, RetryCount, Which }
import ./month { Month, Seed }
import ./signal { Call }
import ./tries { Tries }

type Ticks = Int where 0 <= it <= month_ticks

// The spells are silences and calls by turns, beginning with a silence.
pub data Recording { seed: Seed, spells: List<Ticks>, is_over: Bool, earlier: EarlierTry? = none }

// An earlier try, with the history that a month has only if it has one.
pub type EarlierTry {
  pub readonly retries: Int,
  pub readonly spells: List<Ticks>,
  pub readonly landings: List<Int>,
  pub readonly retried_before: Which? = none,
}
  // A saved field's own type can't be narrowed, so this is what ignores a save that's out of range.
  claim RetryCount.of(@retries) is not none

// These keys date from when only a retry made an earlier try.
pub Recording is Json { earlier as "retries" }

pub EarlierTry is Json {
  retries as "count"
  spells as "earlier_spells"
}

// The call that's made in each tick of some spells.
spec fn calls_in(spells: [Ticks]) -> [Call] {
  ticks = spells.last() else return []
  call: Call = if spells.size % 2 == 1 { :sink } else { :rise }
  calls_in(spells[..spells.size - 1]) + range_list(0, ticks).map(_ => call)
}

pub fn record(played: Month) -> Recording {
  claim result.seed == played.seed and result.is_over == played.is_over() and result.earlier is none
  claim calls_in(result.spells) == played.soundings[1..].map(sounding => sounding.call)

  var spells: List<Ticks> = [0]
  for done, sounding in played.soundings[1..] {
    invariant calls_in(spells) == played.soundings[1..][..done].map(it => it.call)

    if sounding.call != call_in(spells.size - 1) { spells.push(0) }
    spells[spells.size - 1] += 1
  }

  Recording { seed: played.seed, spells, is_over: played.is_over() }
}

pub fn record_tries(played: Tries) -> Recording {
  claim result.seed == played.current.seed and result.is_over == played.current.is_over()
  claim calls_in(result.spells) == played.current.soundings[1..].map(sounding => sounding.call)
  claim holds_earlier_try_of(result.earlier, played)

  Recording { ..record(played.current), earlier: record_earlier_try(played) }
}

spec fn holds_earlier_try_of(saved: EarlierTry?, played: Tries) -> Bool {
  recorded = saved else return played.history.retries == 0 and played.earlier is none
  recorded.retries == played.history.retries
    and recorded.landings == played.history.landings
    and recorded.retried_before == played.history.retried_before
    and played.earlier is some(kept)
    and calls_in(recorded.spells) == kept.soundings[1..].map(sounding => sounding.call)
}

fn record_earlier_try(played: Tries) -> EarlierTry? {
  claim holds_earlier_try_of(result, played)

  kept = try played.earlier
  EarlierTry {
    retries: played.history.retries,
    spells: record(kept).spells,
    landings: played.history.landings,
    retried_before: played.history.retried_before,
  }
}

spec fn has_followed(played: Month, calls: [Call]) -> Bool {
  ticks = played.soundings.size - 1
  (ticks == calls.size or (ticks < calls.size and played.is_over()))
    and every tick in 0..ticks { played.soundings[tick + 1].call == calls[tick] }
}

fn replay_spells(seed: Seed, spells: [Ticks]) -> Month {
  // It makes the recorded calls in order, and stops short only if the month ends.
  claim result.seed == seed and has_followed(result, calls_in(spells))

  var played = Month(seed)
  for spell, ticks in spells {
    // The month has followed every spell before this one.
    invariant played.seed == seed and has_followed(played, calls_in(spells[..spell]))

    for done in 0..ticks {
      invariant has_followed(
        played,
        calls_in(spells[..spell]) + range_list(0, done).map(_ => call_in(spell)),
      )

      played.advance(call_in(spell))
    }
  }

  played
}

pub fn Recording.replay(self) -> Month { replay_spells(@seed, @spells) }

pub fn Recording.replay_tries(self) -> Tries {
  claim result.current.seed == @seed and has_followed(result.current, calls_in(@spells))
  claim if @earlier is none { result.history.retries == 0 and result.earlier is none }
  claim if @earlier is some(saved) {
    result.history.retries == saved.retries
      and result.history.landings == saved.landings
      and result.history.retried_before == saved.retried_before
      and result.earlier is some(kept)
      and has_followed(kept, calls_in(saved.spells))
  }

  saved = @earlier else return Tries(@replay())
  history = History {
    retries: saved.retries,
    retried_before: saved.retried_before,
    landings: saved.landings,
  }

  Tries.restored(@replay(), replay_spells(@seed, saved.spells), history)
}

// Whether a month has all that this recorded, so that it can be saved in its place with no loss.
pub fn Recording.is_part_of(self, known: Tries) -> Bool {
  // No call is lost.
  spec calls = calls_in(@spells)
  claim if result and calls.size > 0 {
    known.current.seed == @seed
      and (begins_with(known.current, calls)
        or (known.earlier is some(kept) and begins_with(kept, calls)))
  }

  // Nor is a retry, a return or an earlier try, even at tick 0.
  claim if result and @earlier is not none {
    known.current.seed == @seed
      and begins_with(known.current, calls)
      and holds_earlier_try_of(@earlier, known)
  }

  if @earlier is none {
    return @leads_to(known.current) or (known.earlier is some(kept) and @leads_to(kept))
  }

  @seed == known.current.seed and @earlier == record_earlier_try(known) and @leads_to(known.current)
}

// Whether a try begins with all of this one's calls.
fn Recording.leads_to(self, played: Month) -> Bool {
  spec calls = calls_in(@spells)
  claim if result and calls.size > 0 { played.seed == @seed and begins_with(played, calls) }

  var tick = 0
  for spell, ticks in @spells {
    invariant tick == calls_in(@spells[..spell]).size and (tick == 0 or played.seed == @seed)
    invariant begins_with(played, calls_in(@spells[..spell]))

    if ticks == 0 { continue }
    if played.seed != @seed or ticks > played.tick() - tick { return false }
    if played.soundings[tick + 1..][..ticks].any(it => it.call != call_in(spell)) { return false }
    tick += ticks
  }

  true
}

spec fn begins_with(played: Month, calls: [Call]) -> Bool {
  calls.size < played.soundings.size
    and every tick in 0..calls.size { played.soundings[tick + 1].call == calls[tick] }
}

pub fn Recording.night(self) -> Night { calendar.night_of(@spells.sum(ticks => Int(ticks))) }

fn call_in(spell: Int) -> Call {
  if spell % 2 == 0 { :sink } else { :rise }
}
