// Another tab saves while a question is open.
import json
import random
import test_tabs { BrowserTab, css, wait }
import ./helpers {
  by_the_clock, carry_on_from, come_home, decline, month_by_the_clock, open_paused_beside,
  open_title, save_of, saved_month, skip_to,
}
import ./recording { Recording }
import ./tries { Tries }

with test_tabs

fn on_night_4() -> Tries { Tries(month_by_the_clock(ticks: 730)) }

fn asks_about(tab: BrowserTab, night: Int, sea: Int = 1) -> Bool {
  tab.is_visible("Replace the saved month?")
    and tab.is_visible("It has reached night {night} in sea {sea}, and will be lost.")
}

test "agreeing to lose night 4 doesn't lose the night 7 that another tab has saved since" {
  set_time_limit(180s)
  first = open_title(saved: save_of(on_night_4()), address: "/?sea=42")
  first.click("Begin a new month")
  expect asks_about(first, 4)

  second = open_title()
  second.click("Carry on from night 4")
  skip_to(second, 1445, by_the_clock)
  wait(250ms)
  second.click("Pause")
  second.close()

  first.click("Replace it")
  expect saved_month(first).replay().tick() == 1450
  expect asks_about(first, 7) and first.is_focused("Cancel")
  if each(false, true) {
    first.click("Replace it")
    expect first.stored(:local, "month") == `{"seed":42,"spells":[0],"is_over":false}`
  } else {
    first.click("Cancel")
    expect saved_month(first).replay().tick() == 1450 and first.is_visible("Carry on from night 7")
  }

  expect first.count(css("dialog")) == 0
}

test "agreeing to lose night 4 doesn't lose the chart that another tab has reached since" {
  set_time_limit(180s)
  first = carry_on_from(on_night_4())
  second = open_paused_beside()
  second.click("Carry on")
  wait(250ms)
  second.click("Pause")
  first.click("Carry on")
  expect asks_about(first, 4)

  second.click("Carry on")
  come_home(second, by_the_clock)
  first.click("Replace it")
  expect first.is_visible("Your last chart will be lost.")
  decline(first)
  expect first.is_visible("Paused")
  first.reload()
  expect first.is_visible("See your last chart")
}

// Each is in a sea and on a night of its own, so a question shows which it's about.
fn other_save(number: Int) -> Text {
  json.encode(Recording { seed: 10 + number, spells: [240 * number + 5], is_over: false })
}

test "whichever button asks, the save goes only if it's the one that was agreed to, or nothing is lost" {
  set_time_limit(180s)
  unfinished = `{"seed":1,"spells":[5],"is_over":false,"retries":{"count":1,"earlier_spells":[9],"landings":[0]}}`
  scattered = `{"seed":1,"spells":[0,1709],"is_over":true}`
  to_pause: List<Text> = ["Carry on from night 1", "Pause"]
  ways: List<(Text, List<Text>, List<Text>)> = [
    (`{"seed":1,"spells":[0],"is_over":false}`, [], ["Begin a new month"]),
    (unfinished, to_pause, ["Carry on"]),
    (unfinished, to_pause, ["Start over", "Go back"]),
    (unfinished, to_pause, ["Try a night again", "Go back to night 1"]),
    (unfinished, to_pause, ["Return to the earlier try"]),
    (scattered, ["See your last chart"], ["Try a new sea"]),
    (scattered, ["See your last chart"], ["Play this sea again"]),
  ]

  way = each(0..ways.size)
  (own, clicks_before, clicks) = ways[way]
  tab = open_title(saved: own, screen: :small)
  tab.set_frame_rate(1)
  for button in clicks_before { tab.click(button) }
  wait(1s)

  // Before each answer the save changes, often back to one that an earlier answer agreed to lose.
  var dice = random.new(way), stored = 0, is_asking = false
  tab.store(:local, "month", other_save(stored))
  for round in 0..=8 {
    if not is_asking {
      for button in clicks { tab.click(button) }
    }

    expect (round, asks_about(tab, stored + 1, sea: stored + 10)) == (round, true)
    if round == 8 { break }

    stored = (stored + 1 + dice.below(2)) % 3
    tab.store(:local, "month", other_save(stored), is_heard: dice.below(2) == 0)
    is_asking = dice.below(3) > 0
    tab.click(if is_asking { "Replace it" } else { "Cancel" })
    expect (round, tab.stored(:local, "month")) == (round, some(other_save(stored)))
  }

  // Agreeing is enough once the save has stayed as it was, or has become part of the month.
  if way % 2 == 0 { tab.store(:local, "month", own) }
  tab.click("Replace it")
  expect not tab.is_visible("Replace the saved month?")
  tab.hide()
  expect saved_month(tab).seed != stored + 10
}

test "a double click on \"Replace it\" doesn't agree to the second question too" {
  tab = open_title(saved: other_save(0))
  tab.click("Begin a new month")
  tab.store(:local, "month", other_save(1))
  tab.double_click("Replace it")
  expect asks_about(tab, 2, sea: 11) and tab.stored(:local, "month") == other_save(1)
}
