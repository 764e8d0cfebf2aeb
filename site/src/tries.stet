// A month as the player has played it: the try that they're in, and one earlier try.
import ./calendar { Night, noon_before }
import ./history { History, Which, most_retries }
import ./month { Month }
import ./signal { Call }

pub type Tries {
  pub readonly current: Month,
  pub readonly earlier: Month?,
  pub readonly history: History,
}
  claim if @earlier is none { @history == History {} }
  claim if @earlier is some(kept) { kept.seed == @current.seed }

// How many came home, and which record that counts toward.
pub type Score = without_retries(Int) | with_retries(Int)

// A month that has had no retry, and was handed nothing.
pub fn Tries.new(take current: Month) -> Tries {
  claim identical(result.current, current)
    and result.history.retries == 0
    and result.earlier is none

  Tries { current, earlier: none, history: History {} }
}

// A month that has an earlier try, as it's read back from a save.
pub fn Tries.restored(take current: Month, take earlier: Month, take history: History) -> Tries {
  require earlier.seed == current.seed

  Tries { current, earlier, history }
}

// Whether a try has ever been in a month with a retry.
spec fn Tries.is_retried(self, which: Which) -> Bool {
  @history.retries > 0 or @history.retried_before == which
}

pub fn Tries.advance(edit self, call: Call) {
  // Play changes only the try that the player is in.
  claim identical(self, Tries { ..old self, current: @current })

  // That try moves on just as it would alone, so the earlier one has no effect on the sea.
  claim identical(@current, (old @current).advanced(call))

  @current.advance(call)
}

// There has to be a night to go back to, and room to count the retry.
pub fn Tries.can_go_back(self) -> Bool { @current.tick() > 0 and @history.retries < most_retries }

pub fn Tries.go_back(edit self, night: Night) {
  require @can_go_back() and noon_before(night) < @current.tick()
  claim never panics
  claim @history.retries == old @history.retries + 1
    and @history.landings == old @history.landings + [240 * (night - 1)]
  claim @current.soundings == (old @current).soundings[..240 * (night - 1) + 1]
  claim @current.seed == old @current.seed
  claim identical(@current.sky, old @current.sky) and @current.patches == old @current.patches

  spec left = old @current
  claim identical(@earlier, if (old self).keeps_earlier() { old @earlier } else { some(left) })

  // Going back never costs the player ground: they can still return to as late a tick as before.
  claim @earlier is some(kept) and kept.tick() >= left.tick()
  claim if old @earlier is some(before) { @earlier is some(kept) and kept.tick() >= before.tick() }

  if @is_furthest() { @earlier = @current }
  @current.rewind(night)
  @history.add_retry(@current.tick())
}

// Begins a new month in the same sea, and hands it the try that going back would keep.
pub fn Tries.start_over(edit self) {
  claim identical(@current, Month(old @current.seed)) and @history.retries == 0

  spec left = old @current
  spec chosen = if (old self).keeps_earlier() { old @earlier } else { some(left) }
  claim if chosen is some(kept) and kept.tick() > 0 {
    identical(@earlier, chosen) and @history.landings == old @history.landings + [0]
  } else {
    @earlier is none
  }

  // Starting over never costs the player ground either, and never hands on a try with no tick.
  spec furthest = max(left.tick(), (old @earlier)?.tick() else 0)
  claim if @earlier is some(kept) { kept.tick() == furthest > 0 } else { furthest == 0 }

  // The new try is free of any retry, but the one that's handed on is as it was.
  spec source = if (old self).keeps_earlier() { Which.earlier } else { Which.current }
  claim not @is_retried(:current)
  claim if @earlier is not none { @is_retried(:earlier) == (old self).is_retried(source) }

  // A try that a new sea would drop is handed on, unless it's at risk here too.
  claim if (old self).try_at_risk(false) is not none {
    ((old self).try_at_risk(true) is none) == identical(@earlier, old @earlier)
  }

  handed: Which = if @is_furthest() { :current } else { :earlier }
  if handed == :current { @earlier = @current }
  @current = Month(@current.seed)
  if @earlier is some(kept) and kept.tick() > 0 {
    @history.add_handing_on(handed)
  } else {
    self = Tries(@current)
  }
}

// Of the two tries, the one to keep reached the later tick, then has more shrimp, and then was kept
// already.
spec fn Tries.keeps_earlier(self) -> Bool {
  match @earlier {
    some(kept) if kept.tick() > @current.tick() => true
    some(kept) if kept.tick() == @current.tick() => kept.alive() >= @current.alive()
    else => false
  }
}

// Whether the try that the player is in has beaten any that's kept.
fn Tries.is_furthest(self) -> Bool { @earlier is not some(kept) or reach(@current) > reach(kept) }

fn reach(played: Month) -> (Int, Int) { (played.tick(), played.alive()) }

pub fn Tries.swap(edit self) {
  require @earlier is not none
  claim identical(some(@current), old @earlier) and identical(@earlier, some(old @current))
  claim @history.retries == old @history.retries
    and @history.landings == old @history.landings + [@current.tick()]
  claim @is_retried(:current) == (old self).is_retried(:earlier)
  claim @is_retried(:earlier) == (old self).is_retried(:current)

  // Leaving an unfinished try that has a tick for a chart puts it at risk, and no other return
  // does.
  claim (@try_at_risk(false) is not none)
    == (@current.is_over() and not (old @current).is_over() and (old @current).tick() > 0)

  kept = @earlier.take() else panic("there's an earlier try")
  @earlier = replace(edit @current, kept)
  @history.add_return(@current.tick())
}

// The unfinished try that the player left for this chart, if a new month would drop it.
pub fn Tries.try_at_risk(self, hands_on: Bool) -> read Month? {
  claim never panics
  claim terminates
  claim if result is some(left) { identical(some(left), @earlier) }

  left = try @earlier
  if not @has_returned_to_chart() or left.is_over() or left.tick() == 0 { return none }
  if hands_on and not @is_furthest() { return none }
  left
}

// Going back and starting over never land on a chart.
fn Tries.has_returned_to_chart(self) -> Bool {
  @current.is_over() and @history.has_just_landed(@current.tick())
}

// How many more are alive than at this tick of the earlier try, if that got so far.
pub fn Tries.lead(self) -> Int? {
  spec now = @current.soundings.size - 1
  claim result
    == if @earlier is some(kept) and now < kept.soundings.size {
      some(@current.soundings[now].alive - kept.soundings[now].alive)
    } else {
      none
    }

  kept = try @earlier
  if @current.tick() > kept.tick() { return none }
  @current.alive() - kept.at(@current.tick()).alive
}

pub fn Tries.score(self) -> Score? {
  spec alive = @current.sea.swarm.counts.sum()
  claim (result is not none) == (@current.soundings.size > 28 * 240 and alive >= 10_000_000)
  claim if result is some(:without_retries(count)) { not @is_retried(:current) and count == alive }
  claim if result is some(:with_retries(count)) { @is_retried(:current) and count == alive }

  if not @current.is_over() or @current.has_scattered() { return none }
  if @history.has_had_retry(:current) { return :with_retries(@current.alive()) }
  :without_retries(@current.alive())
}

// Starting over and returning is no way to pass a retried month off as one with no retry.
pub proof fn retries_are_not_washed_away(retried: Tries, call: Call) {
  require retried.history.retries > 0
  claim score_on_returning(retried, call) is not some(:without_retries(_))
}

fn score_on_returning(left: Tries, call: Call) -> Score? {
  var next = copy left
  next.start_over()
  if next.earlier is none { return none }
  next.swap()
  next.advance(call)
  next.score()
}
