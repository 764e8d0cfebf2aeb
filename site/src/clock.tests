import test_tabs { wait }
import ./helpers { go_back, is_ringing, open_game, open_title, saved_month, start_over, text_of }

with test_tabs

test "the pace sets how fast the hours pass" {
  (label, time) = each(("Gentle", "14:00"), ("Steady", "16:00"), ("Swift", "19:00"))
  tab = open_title()
  tab.click(label)
  tab.click("Begin the month")
  wait(2s)
  expect text_of(tab, "#time").starts_with(time)
}

test "time stands still in a pause, however it began" {
  tab = open_game()
  wait(1s)
  match each(0..4) {
    0 => tab.click("Pause")
    1 => tab.press("p")
    2 => tab.press("escape")
    else => {
      tab.hide()
      tab.show()
    }
  }

  wait(1s)
  tab.click("Carry on")
  expect text_of(tab, "#time") == "14:00 · New moon"
  wait(750ms)
  expect text_of(tab, "#time") == "15:00 · New moon"
}

test "a slow frame costs no more than half an hour" {
  tab = open_title()
  tab.set_frame_rate(1)
  tab.click("Begin the month")
  wait(4s)
  expect text_of(tab, "#time") == "14:00 · New moon"
}

test "the pace outlasts starting over and going back" {
  set_time_limit(120s)
  tab = open_title()
  for button in ["Swift", "Begin the month"] { tab.click(button) }
  for round in 0..3 {
    if round == 1 { start_over(tab) }
    if round == 2 { go_back(tab, 1) }
    wait(1s)
    tab.click("Pause")
    expect (round, saved_month(tab).replay().tick()) == (round, 36)
  }
}

test "with reduced motion the month behind the title stands still, but the player's doesn't" {
  tab = open_title()
  tab.set_reduced_motion(true)
  tab.reload()
  wait(5s)
  expect is_ringing(tab)
  tab.click("Begin the month")
  wait(1s)
  expect text_of(tab, "#time") == "14:00 · New moon"
}
