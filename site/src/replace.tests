// Another tab saves while a question is open.
import test_tabs { BrowserTab, css, wait }
import ./helpers {
  by_the_clock, carry_on_from, come_home, decline, open_paused_beside, open_title, played, save_of,
  saved_month, skip_to,
}
import ./tries { Tries }

with test_tabs

fn on_night_4() -> Tries { Tries(played(730, tick => by_the_clock(tick))) }

fn asks_about(tab: BrowserTab, night: Int, sea: Int = 1) -> Bool {
  tab.is_visible("Replace the saved month?")
    and tab.is_visible("It has reached night {night} in sea {sea}, and will be lost.")
}

test "agreeing to lose night 4 doesn't lose the night 7 that another tab has saved since" {
  set_time_limit(180s)
  first = open_title(saved: save_of(on_night_4()), address: "/?sea=42")
  first.click("Begin a new month")
  expect asks_about(first, 4)

  second = open_title()
  second.click("Carry on from night 4")
  skip_to(second, 1445, tick => by_the_clock(tick))
  wait(250ms)
  second.click("Pause")
  second.close()

  first.click("Replace it")
  expect saved_month(first).replay().tick() == 1450
  expect asks_about(first, 7) and first.is_focused("Cancel")
  if each(false, true) {
    first.click("Replace it")
    expect first.stored(:local, "month") == `{"seed":42,"spells":[0],"is_over":false}`
  } else {
    first.click("Cancel")
    expect saved_month(first).replay().tick() == 1450 and first.is_visible("Carry on from night 7")
  }

  expect first.count(css("dialog")) == 0
}

test "agreeing to lose night 4 doesn't lose the chart that another tab has reached since" {
  set_time_limit(180s)
  first = carry_on_from(on_night_4())
  second = open_paused_beside()
  second.click("Carry on")
  wait(250ms)
  second.click("Pause")
  first.click("Carry on")
  expect asks_about(first, 4)

  second.click("Carry on")
  come_home(second, tick => by_the_clock(tick))
  first.click("Replace it")
  expect first.is_visible("Your last chart will be lost.")
  decline(first)
  expect first.is_visible("Paused")
  first.reload()
  expect first.is_visible("See your last chart")
}
