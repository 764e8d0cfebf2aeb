import test_tabs { BrowserTab, becomes_true, css, wait }
import ./helpers {
  by_the_clock, carry_on_from, come_home, go_back, has_line_at, month_by_the_clock, open_game,
  open_title, play_try, played, records, retried, save_of, saved_month, silent_on_night_14, skip_to,
  skipping_night_14, slip_on_night_3, start_over, text_of,
}
import ./threads
import ./tries { Tries }

with test_tabs

const best_month = "It came home after night 28, with 343,055,264 shrimp."

// A swarm that's rung by the clock is on its way up at 20:00.
fn shows_line(tab: BrowserTab) -> Bool {
  tab.resize(1280, 800)
  wait(250ms)
  meters = threads.depths(month_by_the_clock(ticks: 85).at(85).counts, 1)[0]
  has_line = has_line_at(tab, 8.0, meters)
  tab.resize(390, 700)
  has_line
}

fn expect_nothing_handed_on(tab: BrowserTab) {
  expect text_of(tab, "#lead") == "" and not shows_line(tab)
  tab.click("Pause")
  expect not tab.is_visible("Return to the earlier try") and saved_month(tab).earlier is none
}

test "a month that races the last one takes the first record, and a new sea is handed nothing" {
  set_time_limit(240s)
  tab = carry_on_from(Tries(silent_on_night_14()))
  expect text_of(tab, "h1") == "305,566,838 came home"
  tab.click("Play this sea again")
  expect text_of(tab, "#night") == "Night 1 of 28" and text_of(tab, "#time") == "12:00 · New moon"
  expect text_of(tab, "#lead") == "Level" and shows_line(tab)

  for (until, lead) in [(3360, "14,123,587 behind"), (3600, "57,202,344 ahead")] {
    skip_to(tab, until - 5, by_the_clock)
    wait(250ms)
    expect text_of(tab, "#lead") == lead
  }

  come_home(tab, by_the_clock)
  expect text_of(tab, "h1") == "343,055,264 came home" and records(tab) == ("343,055,264", "")
  tab.click("Try a new sea")
  expect_nothing_handed_on(tab)
}

test "playing the sea again hands on the better month, and not the latest" {
  set_time_limit(180s)
  tab = carry_on_from(Tries(month_by_the_clock()))
  tab.click("Play this sea again")
  come_home(tab, skipping_night_14)
  expect text_of(tab, "h1") == "305,566,838 came home"
  for button in ["Play this sea again", "Pause"] { tab.click(button) }
  expect text_of(tab, "#earlier") == best_month
}

test "starting over twice keeps the try that got furthest, to race until its last tick" {
  set_time_limit(180s)
  tab = carry_on_from(Tries(slip_on_night_3(730)))
  expect text_of(tab, "#alive") == "999,103,771"
  start_over(tab)
  wait(5s)
  tab.click("Pause")
  expect saved_month(tab).spells == [100]
  start_over(tab)

  skip_to(tab, 695, by_the_clock)
  wait(250ms)
  expect text_of(tab, "#lead") == "688,873 ahead"
  wait(1500ms)
  expect text_of(tab, "#lead") == "896,229 ahead"
  tab.set_frame_rate(16)
  expect becomes_true(1s, () => text_of(tab, "#lead") == "")
  tab.click("Pause")
  expect saved_month(tab).replay().tick() == 731
}

test "starting over forgets the retries, and says that it keeps the try that got furthest" {
  tab = carry_on_from(retried(played(5, _ => false), first: played(200, _ => true)))
  tab.click("Start over")
  expect tab.is_visible(
    "This begins a new month. Only the try that got furthest is kept, to play against."
  )
  tab.click("Go back")
  expect tab.stored(:local, "month")
    == `{"seed":1,"spells":[0],"is_over":false,"retries":{"count":0,"earlier_spells":[0,200],"landings":[0,0],"retried_before":"earlier"}}`
  expect text_of(tab, "#lead") == "Level"
}

test "starting over before a tick has passed hands nothing on" {
  set_time_limit(120s)
  tab = open_game()
  tab.click("Pause")
  start_over(tab)
  expect_nothing_handed_on(tab)
}

test "the title's new month is handed nothing, even in the same sea" {
  set_time_limit(120s)
  var tries = Tries(slip_on_night_3(730))
  if each(false, true) { tries.start_over() }
  tab = open_title(saved: save_of(tries))
  for button in ["Begin a new month", "Replace it"] { tab.click(button) }
  expect tab.stored(:local, "month") == `{"seed":1,"spells":[0],"is_over":false}`
  expect_nothing_handed_on(tab)
}

test "a scattered try is handed on, survives a reload at tick 0, and can be returned to" {
  set_time_limit(180s)
  tab = carry_on_from(Tries(played(6720, _ => false)))
  tab.click("Play this sea again")
  tab.reload()
  for button in ["Carry on from night 1", "Pause"] { tab.click(button) }
  expect text_of(tab, "#earlier") == "It scattered on night 18, with 9,996,268 shrimp."

  tab.click("Return to the earlier try")
  expect text_of(tab, "h1") == "The swarm scattered on night 18"
  expect records(tab) == ("", "") and tab.stored_keys(:local) == ["month"]
  wait(1s)
  tab.click("Return to the earlier try")
  expect tab.is_visible("Paused")
  expect text_of(tab, "#night") == "Night 1 of 28" and text_of(tab, "#time") == "12:00 · New moon"
}

test "going back in a race keeps the try that was handed on, and is a retry" {
  set_time_limit(180s)
  tab = carry_on_from(Tries(month_by_the_clock()))
  tab.click("Play this sea again")
  skip_to(tab, 300, by_the_clock)
  tab.click("Pause")
  go_back(tab, 2)
  tab.click("Pause")
  expect text_of(tab, "#earlier") == best_month
  tab.click("Carry on")
  come_home(tab, by_the_clock)
  expect text_of(tab, "h1") == "343,055,264 came home with 1 retry"
}

test "returning to a retried try that was handed on doesn't set the first record, even after a reload" {
  set_time_limit(180s)
  var tries = Tries(month_by_the_clock(ticks: 3360))
  tries.go_back(14)
  play_try(edit tries, 6715, by_the_clock)
  tab = carry_on_from(tries)
  start_over(tab)
  tab.reload()
  for button in ["Carry on from night 1", "Pause", "Return to the earlier try", "Carry on"] {
    tab.click(button)
  }

  wait(1250ms)
  expect text_of(tab, "h1") == "343,055,264 came home" and records(tab) == ("", "343,055,264")

  // The month's own try has had no retry.
  for button in ["Return to the earlier try", "Carry on"] { tab.click(button) }
  come_home(tab, skipping_night_14)
  expect records(tab) == ("305,566,838", "343,055,264")
}
