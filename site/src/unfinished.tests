// Leaving a chart while the other try is unfinished.
import test_tabs { BrowserTab, css, wait }
import ./helpers {
  back_from, by_the_clock, carry_on_from, come_home, decline, go_back, month_by_the_clock, save_of,
  saved_month, silent_on_night_14, skip_to, text_of,
}
import ./tries { Tries }

with test_tabs

const question = "Give up your unfinished try?"
const new_months: List<Text> = ["Play this sea again", "Try a new sea"]

fn return_to_chart(tab: BrowserTab) {
  tab.click("Return to the earlier try")
  wait(1s)
}

test "a look at the earlier try's chart doesn't cost the race, unless the player gives it up" {
  set_time_limit(240s)
  (reloads, last_button) = each((false, "Play this sea again"), (true, "Try a new sea"))
  tab = carry_on_from(Tries(silent_on_night_14()))
  tab.click("Play this sea again")
  skip_to(tab, 6095, by_the_clock)
  wait(250ms)
  tab.click("Pause")
  return_to_chart(tab)
  if reloads {
    tab.reload()
    tab.click("See your last chart")
    wait(1s)
  }

  before = tab.stored(:local, "month")
  for button in new_months {
    tab.click(button)
    expect tab.is_visible(question) and tab.is_focused("Cancel")
    expect tab.is_visible("It stopped on night 26 at 22:00, with 343,055,264 shrimp.")
    tab.click("Cancel")
    expect tab.stored(:local, "month") == before and text_of(tab, "h1") == "305,566,838 came home"
  }

  tab.click("Return to the earlier try")
  expect tab.is_visible("Paused") and saved_month(tab).replay().tick() == 6100
  expect text_of(tab, "#lead") == "37,488,426 ahead"

  return_to_chart(tab)
  for button in [last_button, "Give it up", "Pause"] { tab.click(button) }
  expect saved_month(tab).spells == [0]
  if last_button == "Try a new sea" {
    expect saved_month(tab).seed != 1 and saved_month(tab).earlier is none
  } else {
    expect text_of(tab, "#earlier") == "It came home after night 28, with 305,566,838 shrimp."
  }
}

test "a chart that was played to asks nothing, though the earlier try is unfinished" {
  set_time_limit(180s)
  tab = carry_on_from(Tries(month_by_the_clock(ticks: 730)))
  go_back(tab, 3)
  come_home(tab, by_the_clock)
  expect text_of(tab, "#earlier").starts_with("It stopped on night 4")
  tab.click(new_months[each(0..2)])
  expect not tab.is_visible(question) and saved_month(tab).spells == [0]
}

test "a button asks only if it would drop the try, and the try has a tick" {
  set_time_limit(180s)
  (ticks, button, asks) = each(
    (0, "Try a new sea", false),
    (1708, "Play this sea again", true),
    (1709, "Play this sea again", false),
    (1709, "Try a new sea", true),
  )
  tab = carry_on_from(back_from(ticks))
  tab.click(button)
  expect (tab.is_visible(question), tab.is_visible(css("#sea"))) == (asks, not asks)
}

test "giving the try up doesn't give up what another tab has saved meanwhile" {
  set_time_limit(120s)
  tab = carry_on_from(back_from(5))
  newer = save_of(back_from(6))
  for button in new_months {
    tab.store(:local, "month", save_of(back_from(5)))
    tab.click(button)
    tab.store(:local, "month", newer, is_heard: false)
    tab.click("Give it up")
    decline(tab)
    expect tab.stored(:local, "month") == newer and tab.is_visible(css("#chart"))
  }
}
