// The two records, with other tabs and with no room to store them.
import test_tabs { BrowserTab, css, wait }
import ./helpers { by_the_clock, carry_on_from, open_title, played, records, save_of, text_of }
import ./month { Month }
import ./tries { Tries, Which }

with test_tabs

// It's rung by the clock, but silent for some nights from night 14, and has five ticks to go.
fn nearly_home(silent_nights: Int) -> Month {
  played(6715, tick => by_the_clock(tick) and not (0 <= tick - 3120 < 240 * silent_nights))
}

// A tab's record can't be skipped to by a reload, so both of its months are in the one save.
fn two_months(first: Int, second: Int, retries: Int = 0, retried: Which? = none) -> BrowserTab {
  carry_on_from(Tries.restored(nearly_home(first), nearly_home(second), retries, [0], retried))
}

fn finish(tab: BrowserTab) {
  tab.click("Carry on")
  wait(1250ms)
}

fn finish_the_other(tab: BrowserTab) {
  tab.click("Return to the earlier try")
  finish(tab)
}

fn says_unsaved(tab: BrowserTab) -> Bool { tab.screen().contains("be saved on this device") }

test "a better record is stored, though another tab stored the one that this had no room for" {
  set_time_limit(180s)
  (retries, key, shown) = each((0, "best", "#best"), (1, "best_with_retries", "#best-with-retries"))
  tab = two_months(2, 0, retries: retries)
  tab.set_storage_full(true)
  finish(tab)
  expect text_of(tab, shown) == "214,856,302" and says_unsaved(tab)

  tab.set_storage_full(false)
  tab.store(:local, key, "214856302")
  tab.click("Dismiss")
  finish_the_other(tab)
  expect text_of(tab, shown) == "343,055,264" and not says_unsaved(tab)
  tab.click("Try a new sea")
  tab.reload()
  expect tab.stored(:local, key) == "343055264"
}

test "a chart shows another tab's higher record, even after this one had no room for its own" {
  set_time_limit(180s)
  tab = two_months(2, 1)
  tab.set_storage_full(true)
  finish(tab)
  tab.set_storage_full(false)
  tab.store(:local, "best", "343055264")
  finish_the_other(tab)
  expect text_of(tab, "h1") == "305,566,838 came home" and records(tab) == ("343,055,264", "")
  expect tab.stored(:local, "best") == "343055264" and not says_unsaved(tab)
}

test "a record that can't be stored is warned of, even if an earlier warning was dismissed" {
  set_time_limit(180s)
  tab = two_months(2, 0)
  tab.set_storage_full(true)
  finish(tab)
  tab.click("Dismiss")
  finish_the_other(tab)
  expect records(tab) == ("343,055,264", "") and says_unsaved(tab)
}

test "a record is stored once there's room, whether the player plays on or leaves the tab" {
  set_time_limit(180s)
  tab = two_months(0, 0)
  tab.set_storage_full(true)
  finish(tab)
  tab.set_storage_full(false)
  if each(false, true) { tab.hide() } else { tab.click("Play this sea again") }
  expect tab.stored(:local, "best") == "343055264"
}
