import json
import random
import test_tabs { BoundingBox, BrowserTab, css, wait }
import ./helpers {
  back_from, carry_on_from, month_by_the_clock, played, saved_month, tap_with, text_of,
}
import ./recording { Recording }
import ./tries { Tries }

with test_tabs

// A point in the window.
data Spot { x: F64, y: F64 }

fn spot_in(tab: BrowserTab, target: Str, x: F64, y: F64) -> Spot {
  box = tab.bounding_box(target)
  Spot { x: box.x + x, y: box.y + y }
}

// It lands on whatever is there by now.
fn touch(tab: BrowserTab, spot: Spot, finger: Int) {
  layers = ["main > dialog", ".night-choice", "dialog", "main"].map(layer => css(layer))
  top = layers.first_where(layer => tab.count(layer) > 0) else panic("the page has a main")
  box = tab.bounding_box(top)
  tab.finger_down(top, spot.x - box.x, spot.y - box.y, finger: finger)
}

fn tap_at(tab: BrowserTab, spot: Spot, finger: Int) {
  touch(tab, spot, finger)
  tab.finger_up(finger: finger)
}

// The spot is on "Try a night again", just where "Go back to night 27" will appear.
fn pause_under_a_thumb() -> (BrowserTab, Spot) {
  tab = carry_on_from(Tries(month_by_the_clock(ticks: 6500)), screen: :phone)
  tab.tap("Carry on")
  tab.finger_down(css("#sea"), 100.0, 300.0)
  tap_with(tab, "Pause", finger: 2)
  wait(1s)
  (tab, spot_in(tab, "Try a night again", 8.0, 20.0))
}

test "under a thumb, a double tap on \"Try a night again\" doesn't go back, and a later tap does" {
  set_time_limit(120s)
  (tab, spot) = pause_under_a_thumb()
  tap_at(tab, spot, finger: 2)
  wait(150ms)
  tap_at(tab, spot, finger: 2)
  expect saved_month(tab).earlier is none and tab.is_visible("Which night?")

  wait(1s)
  tap_at(tab, spot, finger: 2)
  expect saved_month(tab).earlier?.retries == 1 and text_of(tab, "#night") == "Night 27 of 28"
}

test "a double tap lasts half a second, and a third quick tap is dropped too" {
  set_time_limit(120s)
  (taps, gap, retries) = each((2, 450ms, 0), (2, 550ms, 1), (3, 150ms, 0))
  (tab, spot) = pause_under_a_thumb()
  tap_at(tab, spot, finger: 2)
  for _ in 1..taps {
    wait(gap)
    tap_at(tab, spot, finger: 2)
  }

  expect (saved_month(tab).earlier?.retries else 0) == retries
  expect tab.is_visible("Which night?") == (retries == 0)
}

test "quick taps on the night's arrows each count" {
  set_time_limit(120s)
  finger = each(1, 2)
  tab = carry_on_from(Tries(month_by_the_clock(ticks: 1300)), screen: :phone)
  tab.tap("Carry on")
  if finger == 2 { tab.finger_down(css("#sea"), 100.0, 300.0) }
  for button in ["Pause", "Try a night again"] { tap_with(tab, button, finger: finger) }
  for (button, taps, night) in [("Previous night", 4, "2"), ("Next night", 3, "5")] {
    for _ in 0..taps {
      wait(100ms)
      tap_with(tab, button, finger: finger)
    }

    expect tab.value("Night") == night
  }
}

// For which taps of the two a thumb is resting on the screen.
type Thumb = neither | both | first | second

fn double_tap(tab: BrowserTab, first: Spot, second: Spot, gap: Duration, thumb: Thumb) {
  corner = Spot { x: 4.0, y: 4.0 }
  if thumb is :both | :first { touch(tab, corner, 1) }
  tap_at(tab, first, if thumb is :both | :first { 2 } else { 1 })
  wait(gap)
  if thumb == :first { tab.finger_up() }
  if thumb == :second { touch(tab, corner, 1) }
  tap_at(tab, second, if thumb is :both | :second { 2 } else { 1 })
  if thumb is :both | :second { tab.finger_up() }
}

fn nearest(box: BoundingBox, to: Spot) -> Spot {
  Spot {
    x: to.x.clamp(box.x + 4.0, box.x + box.width - 4.0),
    y: to.y.clamp(box.y + 4.0, box.y + box.height - 4.0),
  }
}

test "no double tap answers the question that its first tap opened, wherever the thumb is" {
  set_time_limit(240s)
  replacing = "Replace the saved month?"

  paused = Tries(played(5, _ => false))
  scattered = back_from(5)

  // Each has a month, the buttons that lead to a question, the question, and the way to agree.
  ways: List<(Tries, List<Text>, Text, Text)> = [
    (paused, ["Try a night again"], "Which night?", "Go back to night 1"),
    (paused, ["Start over"], "Go back to night 1?", "Go back"),
    (paused, ["Start over", "Go back"], replacing, "Replace it"),
    (paused, ["Carry on", "Replace it"], replacing, "Replace it"),
    (scattered, ["Try a night again"], "Which night?", css(".night-choice .primary")),
    (scattered, ["Play this sea again"], "Give up your unfinished try?", "Give it up"),
  ]

  way = each(0..ways.size)
  (tries, buttons, question, agreement) = ways[way]
  opener = buttons[buttons.size - 1]
  tab = carry_on_from(tries, screen: :phone)
  tab.set_frame_rate(1)
  wait(1s)

  // Another tab saves before each button, so that there's always something to ask about.
  var dice = random.new(way), saves = 0, answers = List<BoundingBox>()
  for round in 0..=2 * Thumb.all.size {
    for button in buttons {
      saves += 1
      tab.store(:local, "month", json.encode(Recording {
        seed: 7,
        spells: [saves],
        is_over: false,
      }))

      if button != opener or round == 0 { tab.click(button) }
    }

    wait(1s)
    if round == 0 {
      answers = [tab.bounding_box(agreement), tab.bounding_box("Cancel")]
    } else {
      // The finger lands as near to an answer as it can, and then slips toward it.
      (thumb, answer) = (Thumb.all[(round - 1) / 2], answers[round % 2])
      first = nearest(tab.bounding_box(opener), Spot { x: answer.x + 30.0, y: answer.y + 16.0 })
      (aim, slip) = (nearest(answer, first), 25.0 * dice.float())
      second = Spot {
        x: aim.x.clamp(first.x - slip, first.x + slip),
        y: aim.y.clamp(first.y - slip, first.y + slip),
      }

      double_tap(tab, first, second, Duration.from_ms(50 + dice.below(400)), thumb)
      wait(1s)
      expect (round, thumb, tab.is_visible(question)) == (round, thumb, true)
      expect saved_month(tab).spells == [saves]
    }

    tab.tap("Cancel")
  }
}
