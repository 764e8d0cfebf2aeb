// The two records, in one tab, with other tabs and with no room to store them.
import random
import test_tabs { BrowserTab, css, wait }
import ./helpers {
  by_the_clock, carry_on_from, figure, month_by_the_clock, open_title, played, records, retried,
  save_of, text_of,
}
import ./history { History, Which }
import ./month { Month }
import ./tries { Tries }

with test_tabs

test "a worse month leaves the record standing" {
  tab = open_title(saved: save_of(Tries(month_by_the_clock())))
  tab.store(:local, "best", "900000000")
  tab.click("See your last chart")
  expect figure(tab, "#best") == 900_000_000
}

test "a worse month leaves the record standing, even one that this tab hasn't heard of" {
  tab = open_title(saved: save_of(Tries(month_by_the_clock(ticks: 6712))))
  tab.click("Carry on from night 28")
  tab.store(:local, "best", "900000000", is_heard: false)
  wait(500ms)
  expect tab.stored(:local, "best") == "900000000"
  expect figure(tab, "#best") == 900_000_000
}

test "a month that's better by one shrimp takes the record" {
  month = month_by_the_clock()
  tab = open_title(saved: save_of(Tries(month)))
  tab.store(:local, "best", "{month.alive() - 1}")
  tab.click("See your last chart")
  expect tab.stored(:local, "best") == "{month.alive()}"
}

test "each kind of month has its own record" {
  set_time_limit(120s)
  retries = each(0, 1, 3)
  tab = open_title(saved: save_of(retried(month_by_the_clock(), retries: retries)))
  tab.store(:local, "best", "5")
  tab.click("See your last chart")
  expect tab.texts(css(".summary dt"))[2..]
    == if retries == 0 {
      ["Most you’ve brought home"]
    } else {
      ["Most you’ve brought home", "Most with retries"]
    }

  expect tab.texts(css(".summary dd"))[2..]
    == if retries == 0 { ["343,055,264"] } else { ["5", "343,055,264"] }
}

test "the record with retries stands against a worse month, and a scattered swarm sets neither" {
  set_time_limit(120s)
  comes_home = each(true, false)
  tab = open_title(saved: save_of(retried(played(6720, tick => comes_home and by_the_clock(tick)))))
  if comes_home {
    tab.store(:local, "best_with_retries", "343055265", is_heard: false)
  }

  tab.click("See your last chart")
  expect tab.stored(:local, "best") is none and tab.count(css("#best")) == 0
  expect text_of(tab, "#best-with-retries") == if comes_home { "343,055,265" } else { "" }
}

// It's rung by the clock, but silent for some nights from night 14, and has five ticks to go.
fn nearly_home(silent_nights: Int) -> Month {
  played(6715, tick => by_the_clock(tick) and not (0 <= tick - 3120 < 240 * silent_nights))
}

// A tab's record can't be skipped to by a reload, so both of its months are in the one save.
fn two_months(
  first: Int,
  second: Int,
  retries: Int = 0,
  retried_before: Which? = none,
) -> BrowserTab {
  history = History { retries, retried_before, landings: [0] }
  carry_on_from(Tries.restored(nearly_home(first), nearly_home(second), history))
}

fn finish(tab: BrowserTab) {
  tab.click("Carry on")
  wait(1250ms)
}

fn finish_the_other(tab: BrowserTab) {
  tab.click("Return to the earlier try")
  finish(tab)
}

fn says_unsaved(tab: BrowserTab) -> Bool { tab.screen().contains("be saved on this device") }

test "a better record is stored, though another tab stored the one that this had no room for" {
  set_time_limit(180s)
  (retries, key, shown) = each((0, "best", "#best"), (1, "best_with_retries", "#best-with-retries"))
  tab = two_months(2, 0, retries: retries)
  tab.set_storage_full(true)
  finish(tab)
  expect text_of(tab, shown) == "214,856,302" and says_unsaved(tab)

  tab.set_storage_full(false)
  tab.store(:local, key, "214856302")
  tab.click("Dismiss")
  finish_the_other(tab)
  expect text_of(tab, shown) == "343,055,264" and not says_unsaved(tab)
  tab.click("Try a new sea")
  tab.reload()
  expect tab.stored(:local, key) == "343055264"
}

test "a chart shows another tab's higher record, even after this one had no room for its own" {
  set_time_limit(180s)
  tab = two_months(2, 1)
  tab.set_storage_full(true)
  finish(tab)
  tab.set_storage_full(false)
  tab.store(:local, "best", "343055264")
  finish_the_other(tab)
  expect text_of(tab, "h1") == "305,566,838 came home" and records(tab) == ("343,055,264", "")
  expect tab.stored(:local, "best") == "343055264" and not says_unsaved(tab)
}

test "a record that can't be stored is warned of, even if an earlier warning was dismissed" {
  set_time_limit(180s)
  tab = two_months(2, 0)
  tab.set_storage_full(true)
  finish(tab)
  tab.click("Dismiss")
  finish_the_other(tab)
  expect records(tab) == ("343,055,264", "") and says_unsaved(tab)
}

test "a record is stored once there's room, whether the player plays on or leaves the tab" {
  set_time_limit(180s)
  tab = two_months(0, 0)
  tab.set_storage_full(true)
  finish(tab)
  tab.set_storage_full(false)
  if each(false, true) { tab.hide() } else { tab.click("Play this sea again") }
  expect tab.stored(:local, "best") == "343055264"
}

fn in_words(record: Int) -> Text {
  if record == 0 { "" } else { record.with_commas() }
}

test "each chart shows the highest that's been reached or stored, and stores it or says so" {
  set_time_limit(240s)

  // The two tries count toward the first record, the second, or one each.
  (seed, retries, retried_before) = each((1, 0, none), (2, 1, none), (3, 0, some(Which.earlier)))
  tab = two_months(2, 1, retries: retries, retried_before: retried_before)
  tab.set_frame_rate(1)
  keys: List<Text> = ["best", "best_with_retries"]
  var dice = random.new(seed), reached = [0, 0], stored = [0, 0]
  for chart in 0..8 {
    is_full = chart == 0 or dice.below(3) == 0
    tab.set_storage_full(is_full)

    // Another tab may have raised either record, and this one may not have heard.
    for which, key in keys {
      if dice.below(2) == 0 { continue }
      stored[which] += 1 + dice.below(100_000_000)
      tab.store(:local, key, "{stored[which]}", is_heard: dice.below(2) == 0)
    }

    if chart > 0 { tab.click("Return to the earlier try") }
    if chart < 2 {
      finish(tab)
      which = if retries > 0 or (chart == 1 and retried_before is not none) { 1 } else { 0 }
      reached[which] = max(reached[which], [214_856_302, 305_566_838][chart])
    }

    wait(1s)
    highest = [max(reached[0], stored[0]), max(reached[1], stored[1])]
    if not is_full { stored = copy highest }
    expect (chart, records(tab)) == (chart, (in_words(highest[0]), in_words(highest[1])))
    expect keys.map(key => tab.stored(:local, key)?.to_int() else 0) == stored
    expect says_unsaved(tab) or stored == highest
    expect is_full or not says_unsaved(tab)
    if tab.is_visible("Dismiss") and dice.below(2) == 0 { tab.click("Dismiss") }
  }
}
