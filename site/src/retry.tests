import test_tabs { BrowserTab, TestColor, becomes_true, css, wait }
import ./helpers {
  by_the_clock, carry_on_from, go_back, has_line_at, is_ringing, month_by_the_clock, open_game,
  play_try, played, retried, ring, save_of, saved_month, slip_on_night_3, text_of,
}
import ./threads
import ./tries { Tries }

with test_tabs

fn nights(count: Int) -> List<Text> { List.filled_by(count, i => "Night {i + 1}") }

test "a pause offers the nights so far, and no way of canceling changes anything" {
  set_time_limit(120s)
  tries = Tries(slip_on_night_3(730))
  tab = carry_on_from(tries)
  expect text_of(tab, "#alive") == "999,103,771"
  for way in 0..3 {
    tab.click("Try a night again")
    expect tab.texts(css("option")) == nights(4) and tab.value("Night") == "3"
    expect text_of(tab, "#offer dd") == "Waxing crescent|1,000,000,000|50%|896,229"
    tab.click("Next night")
    expect tab.texts(css("#offer dd"))[1] == "999,103,771" and tab.is_disabled("Next night")
    match way {
      0 => tab.click("Cancel")
      1 => tab.press("escape")
      else => {
        tab.point_at(css(".night-choice"), 100.0, -10.0)
        tab.pointer_down()
        tab.pointer_up()
      }
    }

    wait(500ms)
    expect tab.count(css("dialog")) == 1 and tab.is_visible("Paused")
    expect tab.is_focused("Try a night again") and tab.stored(:local, "month") == save_of(tries)
  }
}

test "a night is offered from its first tick, and suggested six hours later" {
  set_time_limit(120s)
  (tick, offered, suggested) = each((720, 3, 3), (779, 4, 3), (780, 4, 4))
  tab = carry_on_from(Tries(slip_on_night_3(tick)))
  tab.click("Try a night again")
  expect tab.texts(css("option")) == nights(offered) and tab.value("Night") == "{suggested}"
}

test "there's no night to try again until a tick has passed" {
  set_time_limit(120s)
  tab = open_game()
  tab.click("Pause")
  expect tab.is_disabled("Try a night again")
  tab.click("Carry on")
  wait(250ms)
  tab.click("Pause")
  tab.click("Try a night again")
  expect tab.is_disabled("Previous night") and tab.is_disabled("Next night")
  tab.click("Go back to night 1")
  expect saved_month(tab).earlier?.retries == 1
  tab.click("Pause")
  expect tab.is_disabled("Try a night again")
}

test "a chart, scattered or not, suggests the night that lost most" {
  set_time_limit(120s)
  (rings, offered, night, figures) = each(
    (true, 28, 14, "Waxing gibbous|693,076,123|23%|125,378,550"),
    (false, 18, 2, "Waxing crescent|997,510,863|16%|203,830,329"),
  )
  tab = carry_on_from(Tries(played(6720, tick => rings and by_the_clock(tick))))
  tab.click("Try a night again")
  expect tab.texts(css("option")) == nights(offered) and text_of(tab, "#offer dd") == figures
  tab.click("Go back to night {night}")
  expect text_of(tab, "#night") == "Night {night} of 28" and tab.is_focused(css("#sea"))
  expect text_of(tab, "#alive") == figures.split('|').list()[1]
}

test "going back saves at once, and plays on from noon with no press held or waiting" {
  set_time_limit(120s)
  var tries = Tries(slip_on_night_3(730))
  tab = carry_on_from(tries)
  tab.click("Carry on")
  tab.key_down("up")
  tab.click("Pause")
  go_back(tab, 3)
  tries.go_back(3)
  expect tab.stored(:local, "month") == save_of(tries) and tab.count(css("dialog")) == 0
  expect text_of(tab, ".gauges dd") == "1,000,000,000|12:00 · Waxing crescent|50%|0|0"

  wait(500ms)
  tab.click("Pause")
  expect saved_month(tab).spells == [40, 100, 140, 100, 110]
}

test "a night can be chosen with the keys alone, and a held key doesn't choose for the player" {
  set_time_limit(120s)
  tab = carry_on_from(Tries(slip_on_night_3(730)))
  tab.press("tab")
  tab.key_down("enter")
  tab.key_repeat("enter")
  tab.key_up("enter")
  expect tab.is_focused("Night")
  for key in ["up", "tab", "tab", "enter"] { tab.press(key) }
  expect text_of(tab, "#night") == "Night 2 of 28" and not is_ringing(tab)
  tab.key_down("space")
  expect is_ringing(tab)
}

test "the gauge compares the living at the same tick, until the earlier try's last" {
  set_time_limit(120s)
  tab = carry_on_from(Tries(slip_on_night_3(730)))
  expect text_of(tab, "#lead") == ""
  go_back(tab, 3)
  expect text_of(tab, "#lead") == "Level"
  ring(tab, 480, 700, by_the_clock)
  expect text_of(tab, "#lead") == "688,873 ahead"
  wait(1500ms)
  expect text_of(tab, "#lead") == "896,229 ahead"

  sea = tab.bounding_box(css("#sea"))
  tab.set_frame_rate(16)
  expect becomes_true(1s, () => text_of(tab, "#lead") == "")
  expect tab.bounding_box(css("#sea")) == sea
  tab.click("Pause")
  expect saved_month(tab).replay().tick() == 731
}

test "a call that was sinking at noon is still sinking after going back" {
  set_time_limit(120s)
  tab = carry_on_from(Tries(played(300, tick => 40 <= tick < 140 or 200 <= tick < 260)))
  expect text_of(tab, "#alive") == "902,113,356"
  go_back(tab, 2)
  expect text_of(tab, "#alive") == "999,673,249"
  wait(3s)
  expect text_of(tab, "#alive") == "965,098,897" and text_of(tab, "#lead") == "62,985,541 ahead"
}

test "a silent night 14 is ahead at its end, and behind a night later" {
  set_time_limit(120s)
  tab = carry_on_from(Tries(month_by_the_clock()))
  go_back(tab, 14)
  wait(12s)
  expect text_of(tab, "#lead") == "14,123,587 ahead"
  ring(tab, 3360, 3600, by_the_clock)
  expect text_of(tab, "#lead") == "57,202,344 behind"
}

test "an unbroken line follows the earlier swarm's middle, behind and ahead, to its last tick" {
  set_time_limit(120s)
  earlier = month_by_the_clock(ticks: 125)
  tab = carry_on_from(Tries(earlier), screen: :desktop)
  go_back(tab, 1)
  wait(4500ms)

  // It's now tick 90, and this swarm has stayed in the deep.
  for tick in [75, 110, 111, 112, 113, 124] {
    meters = threads.depths(earlier.at(tick).counts, 1)[0]
    expect (tick, has_line_at(tab, F64(tick - 90) / 10.0, meters)) == (tick, true)
  }

  expect not has_line_at(tab, 3.7, threads.depths(earlier.at(125).counts, 1)[0])
}

test "a retried month comes home to its own record, and the next month starts with no retry" {
  set_time_limit(120s)
  (is_silent, lead, home) =
    each((false, "Level", "343,055,264"), (true, "37,488,426 behind", "305,566,838"))
  var tries = Tries(month_by_the_clock())
  tab = carry_on_from(tries)
  expect text_of(tab, "#best") == "343,055,264" and text_of(tab, "#best-with-retries") == ""

  // The nights in between are played in the save, which is quicker than the page.
  tries.go_back(14)
  play_try(edit tries, 6715, tick => by_the_clock(tick) and not (is_silent and tick < 3360))
  tab.store(:local, "month", save_of(tries))
  tab.reload()
  tab.click("Carry on from night 28")
  expect text_of(tab, "#lead") == lead
  wait(1250ms)
  expect text_of(tab, "h1") == "{home} came home with 1 retry"
  expect text_of(tab, "#best") == "343,055,264" and text_of(tab, "#best-with-retries") == home

  tab.click("Play this sea again")
  expect saved_month(tab).spells == [0] and saved_month(tab).earlier?.retries == 0
  expect text_of(tab, "#lead") == "Level"
  tab.click("Pause")
  expect text_of(tab, "#earlier") == "It came home after night 28, with 343,055,264 shrimp."
}

test "the try that got furthest outlasts a second retry and a reload, and returning swaps the two" {
  set_time_limit(180s)
  tab = carry_on_from(Tries(month_by_the_clock()))
  go_back(tab, 14)
  wait(5s)
  tab.click("Pause")
  go_back(tab, 14)
  wait(2500ms)
  tab.click("Pause")
  tab.reload()
  tab.click("Carry on from night 14")
  tab.click("Pause")
  alive = text_of(tab, "#alive")
  expect text_of(tab, "#earlier") == "It came home after night 28, with 343,055,264 shrimp."

  tab.click("Return to the earlier try")
  expect text_of(tab, "h1") == "343,055,264 came home with 2 retries" and saved_month(tab).is_over
  expect tab.is_focused(css("h1")) and tab.is_disabled("Return to the earlier try")
  expect text_of(tab, "#earlier") == "It stopped on night 14 at 17:00, with {alive} shrimp."
  expect text_of(tab, "#best") == "343,055,264"
    and text_of(tab, "#best-with-retries") == "343,055,264"

  wait(1s)
  tab.press_in("Return to the earlier try", "enter")
  wait(1s)
  expect tab.is_visible("Paused") and tab.is_focused("Carry on")
  expect text_of(tab, "#night") == "Night 14 of 28" and text_of(tab, "#time").starts_with("17:00")
  expect saved_month(tab).replay().tick() == 3170 and saved_month(tab).earlier?.retries == 2
}

test "a scattered try is still there to return to, after going back to night 1 and a reload" {
  set_time_limit(120s)
  tab = carry_on_from(Tries(played(6720, _ => false)))
  go_back(tab, 1)
  tab.reload()
  for button in ["Carry on from night 1", "Pause"] { tab.click(button) }
  expect text_of(tab, "#earlier").starts_with("It scattered on night 18, with 9,9")
  tab.tap("Return to the earlier try")
  expect text_of(tab, "h1") == "The swarm scattered on night 18 with 1 retry"
  expect tab.stored_keys(:local) == ["month"] and tab.count(css(".summary dd")) == 2
}

fn samples(tab: BrowserTab, canvas: Str, xs: [F64], ys: [F64]) -> List<TestColor> {
  ys.flat_map(y => xs.map(x => tab.color_at(css(canvas), x, y)))
}

test "returning in a pause repaints the sea and the strip, even at the same tick" {
  set_time_limit(120s)
  tab = carry_on_from(retried(played(200, _ => false), first: played(200, _ => true)))
  var looks = List<(List<TestColor>, List<TestColor>)>()
  for step in 0..3 {
    if step == 1 { tab.click("Return to the earlier try") }
    if step == 2 {
      tab.reload()
      for button in ["Carry on from night 1", "Pause"] { tab.click(button) }
    }

    wait(250ms)
    looks.push(
      (
        samples(tab, "#sea", [20.0, 60.0], [100.0, 480.0]),
        samples(tab, "#strip", [6.0], [22.0, 64.0]),
      )
    )
  }

  expect looks[1] == looks[2] and looks[1].0 != looks[0].0 and looks[1].1 != looks[0].1
}

test "returning from one chart to another shows only the other's picture and table" {
  set_time_limit(120s)
  (eaten, starved) = (played(6720, _ => true), played(6720, _ => false))
  tab = carry_on_from(retried(starved, first: eaten), screen: :desktop)
  for month in [starved, eaten] {
    if month == eaten { tab.click("Return to the earlier try") }
    tab.click(css("summary"))
    expect tab.count(css("tbody tr")) == month.tick().ceil_div(240)

    // This is the surface on the second night.
    expect (tab.color_at(css("#chart"), 291.0, 101.0).r > 150) == (month == eaten)
  }
}

test "it all fits a phone, whichever way it's held, and the gauge doesn't get in a thumb's way" {
  set_time_limit(120s)
  (width, height) = each((360, 700), (800, 380))
  tab = carry_on_from(retried(played(240, _ => false), first: played(300, _ => true)))
  tab.resize(width, height)
  for (opener, last) in [("Steady", css("#earlier")), ("Try a night again", "Cancel")] {
    tab.tap(opener)
    wait(500ms)
    box = tab.bounding_box(last)
    expect box.x + box.width < F64(width) and box.y + box.height < F64(height) - 16.0
  }

  tab.tap("Go back to night 1")
  expect text_of(tab, "#lead") == "Level" and not tab.overflows_horizontally(css("html"))
  (gauge, sea) = (tab.bounding_box(css(".lead-gauge")), tab.bounding_box(css("#sea")))
  expect gauge.x + gauge.width < 0.375 * sea.width and sea.height > 0.65 * F64(height)
  tab.finger_down(css("#sea"), gauge.x - sea.x + 20.0, gauge.y - sea.y + 20.0)
  expect is_ringing(tab)
}
