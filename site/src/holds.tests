// Which presses reach which ticks.
import random
import test_tabs { BrowserTab, css, wait }
import ./helpers { is_ringing, open_game, open_title, saved_month }
import ./signal { Call }

with test_tabs

test "the bell rings until the last key or finger is let go" {
  tab = open_game()
  tab.key_down("up")
  tab.point_at(css("#sea"), 100.0, 300.0)
  tab.pointer_down()
  tab.key_up("up")
  expect is_ringing(tab)
  tab.pointer_up()
  expect not is_ringing(tab)
}

test "a touch that's interrupted stops the bell" {
  tab = open_game()
  tab.finger_down(css("#sea"), 100.0, 300.0)
  expect is_ringing(tab)
  tab.cancel_touch()
  expect not is_ringing(tab)
}

test "each tick gets the call that was held then" {
  tab = open_game()
  wait(1s)
  tab.key_down("space")
  wait(500ms)
  tab.key_up("space")
  wait(250ms)
  tab.click("Pause")
  expect tab.stored(:local, "month") == `{"seed":1,"spells":[20,10,5],"is_over":false}`
}

test "ten quick taps at the gentle pace are ten calls" {
  set_time_limit(120s)
  tab = open_title()
  tab.resize(390, 600)
  tab.set_frame_rate(20)
  tab.click("Gentle")
  tab.click("Begin the month")
  wait(100ms)
  for _ in 0..10 {
    tab.key_down("space")
    wait(30ms)
    tab.key_up("space")
    wait(470ms)
  }

  tab.click("Pause")
  expect saved_month(tab).spells == [1, 1, 5, 1, 5, 1, 5, 1, 5, 1, 5, 1, 5, 1, 5, 1, 5, 1, 5, 1, 5]
}

test "a tap between two ticks is one tick of call, and so are three" {
  tab = open_game()
  wait(1s)
  match each(0..3) {
    0 => tab.press("space")
    1 => for _ in 0..3 { tab.tap(css("#sea")) }
    else => tab.click(css("#sea"))
  }

  wait(1s)
  tab.click("Pause")
  expect saved_month(tab).spells == [20, 1, 19]
}

test "a held key's repeat isn't a new press, and nor is letting go" {
  tab = open_game()
  wait(1s)
  tab.key_down("space")
  wait(500ms)
  tab.key_repeat("space")
  tab.key_up("space")
  wait(250ms)
  tab.click("Pause")
  expect saved_month(tab).spells == [20, 10, 5]
}

test "a tap that no tick has taken is forgotten at a pause" {
  tab = open_game()
  wait(1s)
  tab.press("space")
  tab.click("Pause")
  tab.click("Carry on")
  wait(1s)
  tab.click("Pause")
  expect saved_month(tab).spells == [40]
}

test "the last tick hears a tap, and no press is left over for the next month" {
  tab = open_title(saved: `{"seed":1,"spells":[4122],"is_over":false}`)
  tab.click("Carry on from night 18")
  tab.press("space")
  wait(250ms)
  tab.press("up")
  wait(1s)
  expect saved_month(tab).spells == [4122, 1]
  tab.click("Play this sea again")
  wait(250ms)
  tab.click("Pause")
  expect saved_month(tab).spells == [5]
}

test "a key that's let go during a pause isn't stuck down afterward" {
  tab = open_game()
  tab.key_down("up")
  tab.click("Pause")
  tab.key_up("up")
  tab.click("Carry on")
  expect not is_ringing(tab)
}

test "a key that's held through a pause rings again as it repeats, but makes no new press" {
  tab = open_game()
  tab.key_down("up")
  for is_let_go in [false, true] {
    tab.click("Pause")
    tab.click("Carry on")
    tab.key_repeat("up")
    if is_let_go { tab.key_up("up") }
    wait(250ms)
  }

  tab.click("Pause")
  expect saved_month(tab).spells == [0, 5, 5]
}

type Control = space | up | mouse | finger

fn move(tab: BrowserTab, control: Control, is_down: Bool) {
  match control {
    :space | :up => if is_down { tab.key_down(control.name) } else { tab.key_up(control.name) }
    :mouse if is_down => {
      tab.point_at(css("#sea"), 50.0, 200.0)
      tab.pointer_down()
    }
    :mouse => tab.pointer_up()
    :finger => if is_down { tab.finger_down(css("#sea"), 90.0, 200.0) } else { tab.finger_up() }
  }
}

test "each tick carries the call just when the bell is held, or was pressed since the last" {
  set_time_limit(120s)

  // At eight frames a second, a frame has from one to five ticks, with no rounding.
  (label, ticks_per_second) = each(("Gentle", 12), ("Steady", 20), ("Swift", 36))
  tab = open_title()
  tab.resize(390, 600)
  tab.set_frame_rate(8)
  tab.click(label)
  tab.click("Begin the month")

  var dice = random.new(ticks_per_second)
  var down = Set<Control>(), held = Set<Control>(), was_pressed = false
  var frames = 0, calls = List<Call>()
  for _ in 0..80 {
    control = Control.all[dice.below(Control.all.size)]
    match dice.below(20) {
      0..=7 => {
        wait(125ms)
        frames += 1
        while calls.size < frames * ticks_per_second / 8 {
          calls.push(if was_pressed or not held.is_empty() { :rise } else { :sink })
          was_pressed = false
        }
      }
      8..=10 if not down.has(control) => {
        // Half of the presses are taps.
        move(tab, control, true)
        was_pressed = true
        if dice.below(2) == 0 {
          move(tab, control, false)
        } else {
          down.add(control)
          held.add(control)
        }
      }
      11..=12 if down.has(:space) => {
        tab.key_repeat("space")
        held.add(:space)
      }
      13 => {
        tab.press("p")
        tab.press("escape")
        (held, was_pressed) = (Set<Control>(), false)
      }
      else => if down.has(control) {
        move(tab, control, false)
        down.swap_remove(control)
        held.swap_remove(control)
      }
    }
  }

  tab.press("p")
  expect saved_month(tab).replay().soundings[1..].map(sounding => sounding.call) == calls
}
