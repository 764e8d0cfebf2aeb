import test_tabs { BrowserTab, css, wait }
import ./helpers {
  carry_on_from, is_ringing, open_game, open_title, saved_month, slip_on_night_3, tap_with, text_of,
}
import ./tries { Tries }

with test_tabs

// In the last four, a thumb is on the sea for some or all of the press.
type Way = click | enter | lone_finger | second_finger | thumb_slides | thumb_lifts | thumb_lands

fn press(tab: BrowserTab, button: Str, way: Way) {
  sea = css("#sea")
  match way {
    :click => tab.click(button)
    :enter => tab.press_in(button, "enter")
    :lone_finger => tab.tap(button)
    :second_finger | :thumb_slides | :thumb_lifts => {
      tab.finger_down(sea, 100.0, 300.0)
      tab.finger_down(button, 10.0, 10.0, finger: 2)
      if way == :thumb_slides { tab.finger_move(sea, 60.0, 400.0) }
      for finger in if way == :thumb_lifts { [1, 2] } else { [2, 1] } {
        tab.finger_up(finger: finger)
      }
    }
    :thumb_lands => {
      tab.finger_down(button, 10.0, 10.0)
      tab.finger_down(sea, 100.0, 300.0, finger: 2)
      tab.finger_up()
      tab.finger_up(finger: 2)
    }
  }
}

test "Sound and Pause act once, however they're pressed" {
  set_time_limit(120s)
  tab = open_game()
  tab.set_frame_rate(1)
  for way in Way.all {
    for is_on in [true, false] {
      press(tab, "Sound", way)
      expect (way, tab.attribute("Sound", "aria-pressed")) == (way, some("{is_on}"))
    }

    press(tab, "Pause", way)
    wait(1s)
    expect (way, tab.is_visible("Paused")) == (way, true)
    tab.tap("Carry on")
    expect (way, tab.is_visible("Paused"), is_ringing(tab)) == (way, false, false)
  }
}

test "a second finger works Sound and Pause while the first holds the sea" {
  set_time_limit(120s)
  tab = open_game()
  tab.finger_down(css("#sea"), 100.0, 300.0)
  tap_with(tab, "Sound", finger: 2)
  expect tab.attribute("Sound", "aria-pressed") == "true" and is_ringing(tab)
  tap_with(tab, "Pause", finger: 2)
  expect tab.is_visible("Paused")
  tab.finger_up()
  wait(1s)
  expect tab.is_visible("Paused")
  tab.tap("Carry on")
  expect not is_ringing(tab)
}

test "a second finger presses nothing if it slides off a button or onto one, or is interrupted" {
  set_time_limit(120s)
  tab = open_game()
  tab.finger_down(css("#sea"), 100.0, 300.0)
  tab.finger_down("Sound", 10.0, 10.0, finger: 2)
  tab.finger_move("Pause", 10.0, 10.0, finger: 2)
  tab.finger_up(finger: 2)
  tab.finger_down(css("#sea"), 900.0, 20.0, finger: 2)
  tab.finger_move("Pause", 10.0, 10.0, finger: 2)
  tab.finger_up(finger: 2)
  tab.finger_down("Pause", 10.0, 10.0, finger: 2)
  tab.cancel_touch()
  expect tab.attribute("Sound", "aria-pressed") == "false" and not tab.is_visible("Paused")
}

test "the menus' buttons work while a thumb rests on the sea" {
  set_time_limit(120s)
  tab = open_title()
  tab.finger_down(css("#sea"), 100.0, 300.0)
  for button in ["Begin the month", "Pause", "Gentle", "Carry on"] {
    tap_with(tab, button, finger: 2)
  }

  wait(1s)
  tap_with(tab, "Pause", finger: 2)
  expect saved_month(tab).spells == [12]
  for button in ["Start over", "Go back"] { tap_with(tab, button, finger: 2) }
  expect saved_month(tab).spells == [0] and not tab.is_visible("Paused")
}

test "the chart's buttons work under a thumb that was down as the month ended, but not too soon" {
  set_time_limit(120s)
  tab = open_title(saved: `{"seed":1,"spells":[4120],"is_over":false}`)
  tab.click(css("button.primary"))
  tab.finger_down(css("#sea"), 100.0, 300.0)
  wait(500ms)

  // A test can't aim at a disabled button, so this aims at the start of its row.
  tap_with(tab, css(".summary .row"), finger: 2)
  expect text_of(tab, "h1") == "The swarm scattered on night 18"
  wait(1s)
  tap_with(tab, css(".summary .row"), finger: 2)
  expect saved_month(tab).spells == [0]
}

test "lifting a thumb doesn't press a button that has appeared under it" {
  set_time_limit(120s)
  button = each("Carry on", "Try a new sea")
  tab = open_title(saved: `{"seed":1,"spells":[4120],"is_over":false}`)
  tab.click(css("button.primary"))
  tab.finger_down(css("#sea"), 100.0, 300.0)
  tap_with(tab, if button == "Carry on" { "Pause" } else { "Sound" }, finger: 2)
  wait(1500ms)
  tab.finger_move(button, 10.0, 10.0)
  tab.finger_up()
  expect tab.is_visible(button)
}

test "a night can be chosen by touch, even while a thumb rests on the sea" {
  set_time_limit(120s)
  has_thumb = each(false, true)
  tab = carry_on_from(Tries(slip_on_night_3(730)))
  tab.tap("Carry on")
  if has_thumb { tab.finger_down(css("#sea"), 100.0, 300.0) }
  for button in ["Pause", "Try a night again", "Previous night", "Go back to night 2"] {
    if has_thumb { tap_with(tab, button, finger: 2) } else { tab.tap(button) }
  }

  expect text_of(tab, "#night") == "Night 2 of 28" and not is_ringing(tab)
  expect saved_month(tab).earlier?.retries == 1
}
