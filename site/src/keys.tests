import test_tabs { css, wait }
import ./helpers { is_ringing, open_game, saved_month }

with test_tabs

test "letting go of Space doesn't end a pause that began while it was held" {
  tab = open_game()
  tab.key_down("space")
  tab.click("Pause")
  tab.key_repeat("space")
  tab.key_up("space")
  expect tab.is_visible("Paused")

  tab.press("space")
  expect not tab.is_visible("Paused")
}

test "holding a key down neither begins nor ends a pause, beyond what its first press did" {
  set_time_limit(120s)
  tab = open_game()
  tab.set_frame_rate(1)
  key = each("space", "enter", "escape", "p")
  for way in 0..3 {
    // The key goes down in play and is held into a click on Pause, or on Pause, or in the pause.
    if way == 1 { tab.focus("Pause") }
    if way == 2 { tab.click("Pause") }
    tab.key_down(key)
    if way == 0 and not tab.is_visible("Paused") { tab.click("Pause") }

    was_paused = tab.is_visible("Paused")
    tab.key_repeat(key)
    expect tab.is_visible("Paused") == was_paused
    tab.key_up(key)

    // A button takes a press of Space only as it's let go.
    expect tab.is_visible("Paused") == (was_paused and not (key == "space" and way == 2))
    if tab.is_visible("Paused") { tab.click("Carry on") }
  }
}

test "after a pause, Space rings the bell and doesn't press Pause again" {
  tab = open_game()
  tab.click("Pause")
  expect tab.is_visible("Paused")
  tab.press("escape")
  tab.key_down("space")
  expect is_ringing(tab)
  tab.key_up("space")
  expect not tab.is_visible("Paused")
}

test "the browser's shortcuts and the right button do nothing, and a capital P pauses" {
  tab = open_game()
  wait(1s)
  for shortcut in ["ctrl+space", "alt+up", "ctrl+p"] { tab.press(shortcut) }
  tab.right_click(css("#sea"))
  wait(1s)
  expect not tab.is_visible("Paused")
  tab.press("shift+P")
  expect tab.is_visible("Paused") and saved_month(tab).spells == [40]
}
