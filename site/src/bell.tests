import test_tabs { wait }
import ./helpers { is_ringing, open_game }

with test_tabs

test "sound is off at first, and Space rings the bell without turning it off again" {
  tab = open_game()
  expect tab.attribute("Sound", "aria-pressed") == "false"
  tab.click("Sound")
  tab.key_down("space")
  wait(1s)
  expect is_ringing(tab)
  tab.key_up("space")
  expect tab.attribute("Sound", "aria-pressed") == "true"
}
