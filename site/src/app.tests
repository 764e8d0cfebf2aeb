import test_tabs { css, wait }
import ./helpers { open_game, ring, text_of }

with test_tabs

test "the first night goes as README.md says" {
  set_time_limit(120s)
  tab = open_game()
  wait(1250ms)
  expect text_of(tab, "#time").starts_with("14:00")
  expect text_of(tab, "#advice").starts_with("Dark water ahead. Hold now")
  ring(tab, 25, 240, tick => tick < 150)
  expect text_of(tab, "#night") == "Night 2 of 28"
  expect text_of(tab, ".gauges dd") == "1,000,000,000|12:00 · Waxing crescent|59%|0|0"
}

test "a phone has room for the sea, whichever way it's held" {
  (width, height) = each((360, 700), (800, 380))
  tab = open_game()
  tab.resize(width, height)
  expect not tab.overflows_horizontally(css("html"))
  expect tab.bounding_box(css("#sea")).height > 0.65 * F64(height)
}

test "clicking about at random breaks nothing" {
  set_time_limit(120s)
  tab = open_game()
  tab.resize(390, 600)
  tab.set_frame_rate(1)
  tab.run_random_steps(30)
}
