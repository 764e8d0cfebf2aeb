import test_tabs { wait }
import ./helpers { open_game, open_title, text_of }

with test_tabs

test "the pace sets how fast the hours pass" {
  (pace, time) = each(("Gentle", "14:00"), ("Steady", "16:00"), ("Swift", "19:00"))
  tab = open_title()
  tab.click(pace)
  tab.click("Begin the month")
  wait(2s)
  expect text_of(tab, "#time").starts_with(time)
}

test "time stands still in a pause, however it began" {
  tab = open_game()
  wait(1s)
  match each(0..4) {
    0 => tab.click("Pause")
    1 => tab.press("p")
    2 => tab.press("escape")
    else => {
      tab.hide()
      tab.show()
    }
  }

  wait(1s)
  tab.click("Carry on")
  expect text_of(tab, "#time") == "14:00 · New moon"
  wait(750ms)
  expect text_of(tab, "#time") == "15:00 · New moon"
}

test "a slow frame costs no more than half an hour" {
  tab = open_title()
  tab.set_frame_rate(1)
  tab.click("Begin the month")
  wait(4s)
  expect text_of(tab, "#time") == "14:00 · New moon"
}
