import test_tabs { css, open_tab, wait }

test "the water is bright down to 210 meters at noon, and dark at midnight" with test_tabs {
  tab = open_tab("/")
  tab.resize(1280, 800)
  wait(50ms)
  sea = css("#sea")
  expect tab.color_at(sea, 480.0, 585.0).b > 60
  expect tab.color_at(sea, 480.0, 610.0).b < 40
  expect tab.color_at(sea, 864.0, 140.0).b < 60
}
