// What has been done to a month besides playing it: going back, returning and starting over.
import json { Json }

// Each retry adds to the save, so a browser has no room for a real month with nearly this many.
pub const most_retries = 1_000_000_000
pub type RetryCount = Int where 0 <= it <= most_retries

pub type Which = current | earlier
pub Which is Json

pub data History {
  // This month's own retries, which both of its tries share.
  retries: RetryCount = 0,
  // In a month with none of its own, the try that was handed on from a month that had one.
  retried_before: Which? = none,
  // The tick at which each retry, return and handing on has landed, in this month and those that
  // handed on to it. It shows that one has happened even if the tries look as they did before.
  landings: List<Int> = [],
}

// Whether a try has ever been in a month with a retry.
pub fn History.has_had_retry(self, which: Which) -> Bool {
  @retries > 0 or @retried_before == which
}

// Play moves on from a landing, so a try that's still at the last one hasn't been played since.
pub fn History.has_just_landed(self, tick: Int) -> Bool { @landings.last() == tick }

pub fn History.add_retry(edit self, tick: Int) {
  require @retries < most_retries

  @retries += 1
  @retried_before = none
  @landings.push(tick)
}

pub fn History.add_return(edit self, tick: Int) {
  @retried_before =
    @retried_before.map(which => if which == :current { Which.earlier } else { :current })
  @landings.push(tick)
}

// A new month begins, and one of the old month's tries becomes its earlier try.
pub fn History.add_handing_on(edit self, handed: Which) {
  @retried_before = if @has_had_retry(handed) { :earlier } else { none }
  @retries = 0
  @landings.push(0)
}
