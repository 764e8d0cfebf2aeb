import test_tabs { css }
import ./helpers { open_game }

with test_tabs

test "a phone has room for the sea, whichever way it's held" {
  (width, height) = each((360, 700), (800, 380))
  tab = open_game()
  tab.resize(width, height)
  expect not tab.overflows_horizontally(css("html"))
  expect tab.bounding_box(css("#sea")).height > 0.65 * F64(height)
}

test "clicking about at random breaks nothing" {
  set_time_limit(120s)
  tab = open_game()
  tab.resize(390, 600)
  tab.set_frame_rate(1)
  tab.run_random_steps(30)
}
