import test_tabs { css, wait }
import ./helpers { is_ringing, open_game, open_title, tap_with, text_of }

with test_tabs

test "the month behind the title plays itself, and the player's starts afresh" {
  tab = open_title()
  expect is_ringing(tab)
  wait(5s)
  expect not is_ringing(tab)
  tab.press("space")
  expect tab.texts(css(".gauges dd")) == ["1,000,000,000", "12:00 · New moon", "50%", "0", "0"]
}

test "time stands still in a pause, however it began" {
  tab = open_game()
  wait(1s)
  match each(0..4) {
    0 => tab.click("Pause")
    1 => tab.press("p")
    2 => tab.press("escape")
    else => {
      tab.hide()
      tab.show()
    }
  }

  wait(1s)
  tab.click("Carry on")
  expect text_of(tab, "#time") == "14:00 · New moon"
  wait(750ms)
  expect text_of(tab, "#time") == "15:00 · New moon"
}

test "a key that's let go during a pause isn't stuck down afterward" {
  tab = open_game()
  tab.key_down("up")
  tab.click("Pause")
  tab.key_up("up")
  tab.click("Carry on")
  expect not is_ringing(tab)
}

test "letting go of Space doesn't end a pause that began while it was held" {
  tab = open_game()
  tab.key_down("space")
  tab.click("Pause")
  tab.key_repeat("space")
  tab.key_up("space")
  expect tab.is_visible("Paused")

  tab.press("space")
  expect not tab.is_visible("Paused")
}

test "holding a key down neither begins nor ends a pause, beyond what its first press did" {
  set_time_limit(120s)
  tab = open_game()
  tab.set_frame_rate(1)
  key = each("space", "enter", "escape", "p")
  for way in 0..3 {
    // The key goes down in play and is held into a click on Pause, or on Pause, or in the pause.
    if way == 1 { tab.focus("Pause") }
    if way == 2 { tab.click("Pause") }
    tab.key_down(key)
    if way == 0 and not tab.is_visible("Paused") { tab.click("Pause") }

    was_paused = tab.is_visible("Paused")
    tab.key_repeat(key)
    expect tab.is_visible("Paused") == was_paused
    tab.key_up(key)

    // A button takes a press of Space only as it's let go.
    expect tab.is_visible("Paused") == (was_paused and not (key == "space" and way == 2))
    if tab.is_visible("Paused") { tab.click("Carry on") }
  }
}

test "a second finger works Sound and Pause while the first holds the sea" {
  tab = open_game()
  tab.finger_down(css("#sea"), 100.0, 300.0)
  tap_with(tab, "Sound", finger: 2)
  expect tab.attribute("Sound", "aria-pressed") == "true" and is_ringing(tab)
  tap_with(tab, "Pause", finger: 2)
  expect tab.is_visible("Paused")
  tab.finger_up()
  wait(1s)
  expect tab.is_visible("Paused")
  tab.tap("Carry on")
  expect not is_ringing(tab)
}

test "after a pause, Space rings the bell and doesn't press Pause again" {
  tab = open_game()
  tab.click("Pause")
  expect tab.is_visible("Paused")
  tab.press("escape")
  tab.key_down("space")
  expect is_ringing(tab)
  tab.key_up("space")
  expect not tab.is_visible("Paused")
}

test "starting over asks first" {
  tab = open_game()
  wait(1s)
  tab.click("Pause")
  tab.click("Start over")
  tab.click("Cancel")
  tab.click("Carry on")
  expect text_of(tab, "#time") == "14:00 · New moon"
  tab.click("Pause")
  tab.click("Start over")
  tab.click("Go back")
  expect text_of(tab, "#time") == "12:00 · New moon"
}

test "the pace sets how fast the hours pass" {
  (pace, time) = each(("Gentle", "14:00"), ("Steady", "16:00"), ("Swift", "19:00"))
  tab = open_title()
  tab.click(pace)
  tab.click("Begin the month")
  wait(2s)
  expect text_of(tab, "#time").starts_with(time)
}
