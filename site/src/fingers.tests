import json
import random
import test_tabs { BoundingBox, BrowserTab, css, open_blank_tab, wait }
import ./helpers {
  back_from, carry_on_from, is_ringing, month_by_the_clock, open_game, open_title, played,
  saved_month, tap_with, text_of,
}
import ./recording { Recording }
import ./tries { Tries }

with test_tabs

// In the last four, a thumb is on the sea for some or all of the press.
type Way = click | enter | lone_finger | second_finger | thumb_slides | thumb_lifts | thumb_lands

fn press(tab: BrowserTab, button: Str, way: Way) {
  sea = css("#sea")
  match way {
    :click => tab.click(button)
    :enter => tab.press_in(button, "enter")
    :lone_finger => tab.tap(button)
    :second_finger | :thumb_slides | :thumb_lifts => {
      tab.finger_down(sea, 100.0, 300.0)
      tab.finger_down(button, 10.0, 10.0, finger: 2)
      if way == :thumb_slides { tab.finger_move(sea, 60.0, 400.0) }
      for finger in if way == :thumb_lifts { [1, 2] } else { [2, 1] } {
        tab.finger_up(finger: finger)
      }
    }
    :thumb_lands => {
      tab.finger_down(button, 10.0, 10.0)
      tab.finger_down(sea, 100.0, 300.0, finger: 2)
      tab.finger_up()
      tab.finger_up(finger: 2)
    }
  }
}

test "Sound and Pause act once, however they're pressed" {
  set_time_limit(120s)
  tab = open_game()
  tab.set_frame_rate(1)
  for way in Way.all {
    for is_on in [true, false] {
      press(tab, "Sound", way)
      expect (way, tab.attribute("Sound", "aria-pressed")) == (way, some("{is_on}"))
    }

    press(tab, "Pause", way)
    wait(1s)
    expect (way, tab.is_visible("Paused")) == (way, true)
    tab.tap("Carry on")
    expect (way, tab.is_visible("Paused"), is_ringing(tab)) == (way, false, false)
  }
}

test "a second finger presses nothing if it slides off a button or onto one, or is interrupted" {
  tab = open_game()
  tab.finger_down(css("#sea"), 100.0, 300.0)
  tab.finger_down("Sound", 10.0, 10.0, finger: 2)
  tab.finger_move("Pause", 10.0, 10.0, finger: 2)
  tab.finger_up(finger: 2)
  tab.finger_down(css("#sea"), 900.0, 20.0, finger: 2)
  tab.finger_move("Pause", 10.0, 10.0, finger: 2)
  tab.finger_up(finger: 2)
  tab.finger_down("Pause", 10.0, 10.0, finger: 2)
  tab.cancel_touch()
  expect tab.attribute("Sound", "aria-pressed") == "false" and not tab.is_visible("Paused")
}

test "the menus' buttons work while a thumb rests on the sea" {
  set_time_limit(120s)
  tab = open_title()
  tab.finger_down(css("#sea"), 100.0, 300.0)
  for button in ["Begin the month", "Pause", "Gentle", "Carry on"] {
    tap_with(tab, button, finger: 2)
  }

  wait(1s)
  tap_with(tab, "Pause", finger: 2)
  expect saved_month(tab).spells == [12]
  for button in ["Start over", "Go back"] { tap_with(tab, button, finger: 2) }
  expect saved_month(tab).spells == [0] and not tab.is_visible("Paused")
}

test "the chart's buttons work under a thumb that was down as the month ended, but not too soon" {
  set_time_limit(120s)
  tab = open_title(saved: `{"seed":1,"spells":[4120],"is_over":false}`)
  tab.click(css("button.primary"))
  tab.finger_down(css("#sea"), 100.0, 300.0)
  wait(500ms)

  // A test can't aim at a disabled button, so this aims at the start of its row.
  tap_with(tab, css(".summary .row"), finger: 2)
  expect text_of(tab, "h1") == "The swarm scattered on night 18"
  wait(1s)
  tap_with(tab, css(".summary .row"), finger: 2)
  expect saved_month(tab).spells == [0]
}

test "lifting a thumb doesn't press a button that has appeared under it" {
  set_time_limit(120s)
  button = each("Carry on", "Try a new sea")
  tab = open_title(saved: `{"seed":1,"spells":[4120],"is_over":false}`)
  tab.click(css("button.primary"))
  tab.finger_down(css("#sea"), 100.0, 300.0)
  tap_with(tab, if button == "Carry on" { "Pause" } else { "Sound" }, finger: 2)
  wait(1500ms)
  tab.finger_move(button, 10.0, 10.0)
  tab.finger_up()
  expect tab.is_visible(button)
}

// A point in the window.
data Spot { x: F64, y: F64 }

fn spot_in(tab: BrowserTab, target: Str, x: F64, y: F64) -> Spot {
  box = tab.bounding_box(target)
  Spot { x: box.x + x, y: box.y + y }
}

// It lands on whatever is there by now.
fn touch(tab: BrowserTab, spot: Spot, finger: Int) {
  layers = ["main > dialog", ".night-choice", "dialog", "main"].map(layer => css(layer))
  top = layers.first_where(layer => tab.count(layer) > 0) else panic("the page has a main")
  box = tab.bounding_box(top)
  tab.finger_down(top, spot.x - box.x, spot.y - box.y, finger: finger)
}

fn tap_at(tab: BrowserTab, spot: Spot, finger: Int) {
  touch(tab, spot, finger)
  tab.finger_up(finger: finger)
}

test "under a thumb, a double tap on \"Try a night again\" doesn't go back, and a later tap does" {
  set_time_limit(120s)
  tab = carry_on_from(Tries(month_by_the_clock(ticks: 6500)), screen: :phone)
  tab.tap("Carry on")
  tab.finger_down(css("#sea"), 100.0, 300.0)
  tap_with(tab, "Pause", finger: 2)
  wait(1s)
  spot = spot_in(tab, "Try a night again", 8.0, 20.0)
  tap_at(tab, spot, finger: 2)
  wait(150ms)
  tap_at(tab, spot, finger: 2)
  expect saved_month(tab).retries is none and tab.is_visible("Which night?")

  wait(1s)
  tap_at(tab, spot, finger: 2)
  expect saved_month(tab).retries?.count == 1 and text_of(tab, "#night") == "Night 27 of 28"
}

test "quick taps on the night's arrows each count" {
  set_time_limit(120s)
  finger = each(1, 2)
  tab = carry_on_from(Tries(month_by_the_clock(ticks: 1300)), screen: :phone)
  tab.tap("Carry on")
  if finger == 2 { tab.finger_down(css("#sea"), 100.0, 300.0) }
  for button in ["Pause", "Try a night again"] { tap_with(tab, button, finger: finger) }
  for (button, taps, night) in [("Previous night", 4, "2"), ("Next night", 3, "5")] {
    for _ in 0..taps {
      wait(100ms)
      tap_with(tab, button, finger: finger)
    }

    expect tab.value("Night") == night
  }
}

// For which taps of the two a thumb is resting on the screen.
type Thumb = neither | both | first | second

fn double_tap(tab: BrowserTab, first: Spot, second: Spot, gap: Duration, thumb: Thumb) {
  corner = Spot { x: 4.0, y: 4.0 }
  if thumb is :both | :first { touch(tab, corner, 1) }
  tap_at(tab, first, if thumb is :both | :first { 2 } else { 1 })
  wait(gap)
  if thumb == :first { tab.finger_up() }
  if thumb == :second { touch(tab, corner, 1) }
  tap_at(tab, second, if thumb is :both | :second { 2 } else { 1 })
  if thumb is :both | :second { tab.finger_up() }
}

fn nearest(box: BoundingBox, to: Spot) -> Spot {
  Spot {
    x: to.x.clamp(box.x + 4.0, box.x + box.width - 4.0),
    y: to.y.clamp(box.y + 4.0, box.y + box.height - 4.0),
  }
}

test "no double tap answers the question that its first tap opened, wherever the thumb is" {
  set_time_limit(240s)
  replacing = "Replace the saved month?"

  paused = Tries(played(5, _ => false))
  scattered = back_from(5)

  // Each has a month, the buttons that lead to a question, the question, and the way to agree.
  ways: List<(Tries, List<Text>, Text, Text)> = [
    (paused, ["Try a night again"], "Which night?", "Go back to night 1"),
    (paused, ["Start over"], "Go back to night 1?", "Go back"),
    (paused, ["Start over", "Go back"], replacing, "Replace it"),
    (paused, ["Carry on", "Replace it"], replacing, "Replace it"),
    (scattered, ["Try a night again"], "Which night?", css(".night-choice .primary")),
    (scattered, ["Play this sea again"], "Give up your unfinished try?", "Give it up"),
  ]

  way = each(0..ways.size)
  (tries, buttons, question, agreement) = ways[way]
  opener = buttons[buttons.size - 1]
  tab = carry_on_from(tries, screen: :phone)
  tab.set_frame_rate(1)
  wait(1s)

  // Another tab saves before each button, so that there's always something to ask about.
  var dice = random.new(way), saves = 0, answers = List<BoundingBox>()
  for round in 0..=2 * Thumb.all.size {
    for button in buttons {
      saves += 1
      tab.store(:local, "month", json.encode(Recording {
        seed: 7,
        spells: [saves],
        is_over: false,
      }))

      if button != opener or round == 0 { tab.click(button) }
    }

    wait(1s)
    if round == 0 {
      answers = [tab.bounding_box(agreement), tab.bounding_box("Cancel")]
    } else {
      // The finger lands as near to an answer as it can, and then slips toward it.
      (thumb, answer) = (Thumb.all[(round - 1) / 2], answers[round % 2])
      first = nearest(tab.bounding_box(opener), Spot { x: answer.x + 30.0, y: answer.y + 16.0 })
      (aim, slip) = (nearest(answer, first), 25.0 * dice.float())
      second = Spot {
        x: aim.x.clamp(first.x - slip, first.x + slip),
        y: aim.y.clamp(first.y - slip, first.y + slip),
      }

      double_tap(tab, first, second, Duration.from_ms(50 + dice.below(400)), thumb)
      wait(1s)
      expect (round, thumb, tab.is_visible(question)) == (round, thumb, true)
      expect saved_month(tab).spells == [saves]
    }

    tab.tap("Cancel")
  }
}
