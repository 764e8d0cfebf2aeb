import test_tabs { css, wait }
import ./helpers { is_ringing, open_game, open_title, text_of }

with test_tabs

test "the month behind the title plays itself, and the player's starts afresh" {
  tab = open_title()
  expect is_ringing(tab)
  wait(5s)
  expect not is_ringing(tab)
  tab.press("space")
  expect tab.texts(css(".gauges dd")) == ["1,000,000,000", "12:00 · New moon", "50%", "0", "0"]
}

test "starting over asks first" {
  tab = open_game()
  wait(1s)
  tab.click("Pause")
  tab.click("Start over")
  tab.click("Cancel")
  tab.click("Carry on")
  expect text_of(tab, "#time") == "14:00 · New moon"
  tab.click("Pause")
  tab.click("Start over")
  tab.click("Go back")
  expect text_of(tab, "#time") == "12:00 · New moon"
}
