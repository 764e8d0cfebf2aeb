// What the sea and the strip show.
import test_tabs { BrowserTab, TestColor, css, wait }
import ./helpers { open_game, open_title, sea_color }

with test_tabs

test "the water is bright down to 210 meters at noon, and dark at midnight" {
  set_time_limit(120s)
  tab = open_game()
  wait(250ms)
  expect sea_color(tab, -0.5, 204.0).b > 60
  expect sea_color(tab, -0.5, 216.0).b < 40
  expect sea_color(tab, 12.0, 90.0).b < 50
}

test "the call reaches the shallows before the deep, and so does the silence after it" {
  set_time_limit(120s)
  tab = open_game()
  tab.key_down("space")
  wait(500ms)
  expect sea_color(tab, 0.0, 25.0).r > 240 and sea_color(tab, 0.0, 125.0).r < 150
  tab.key_up("space")
  wait(500ms)
  expect sea_color(tab, 0.0, 25.0).r < 150 and sea_color(tab, 0.0, 125.0).r > 240
}

test "a patch is green until the swarm has eaten it" {
  is_called = each(false, true)
  tab = open_game()
  wait(1s)
  if is_called { tab.key_down("space") }
  wait(5500ms)
  expect (sea_color(tab, 2.2, 9.0).g > 45) == not is_called
}

test "the trail turns red where the dawn caught the swarm, and is gold before that" {
  set_time_limit(120s)
  tab = open_game()
  wait(2s)
  tab.key_down("space")
  wait(9s)
  (by_night, by_day) = (sea_color(tab, -7.0, 15.0), sea_color(tab, -3.0, 15.0))
  expect by_night.r > 150 and by_night.g > by_night.b
  expect by_day.r > 220 and by_day.g < by_day.b
}

test "the shrimp are drawn at the swarm's depth" {
  tab = open_game()
  wait(250ms)
  hours = List.filled_by(12, i => 0.2 + 0.05 * F64(i))
  expect hours.any(ahead => sea_color(tab, ahead, 285.0).b > 200)
  expect hours.all(ahead => sea_color(tab, ahead, 225.0).b < 60)
}

test "the dots ahead follow the call before the swarm has heard it" {
  tab = open_game()
  tab.key_down("space")
  wait(1s)

  // The call arrives in 0.8 hours, and 3.2 hours at 50 meters each then lead from 285 up to 125.
  depths = List.filled_by(25, i => 112.0 + F64(i))
  expect depths.any(meters => sea_color(tab, 4.0, meters).r > 120)
}

test "the strip fills in as the night goes by, and is wiped by starting over" {
  tab = open_game()
  strip = css("#strip")
  wait(4s)
  expect tab.color_at(strip, 8.0, 64.0).b > 120 and tab.color_at(strip, 30.0, 64.0).b < 40
  tab.click("Pause")
  tab.click("Start over")
  tab.click("Go back")
  wait(250ms)
  expect tab.color_at(strip, 8.0, 64.0).b < 40
}

test "the strip forgets the old month when starting over on a phone that's held sideways" {
  tab = open_title(saved: `{"seed":1,"spells":[0,245],"is_over":false}`)
  tab.click("Swift")
  tab.click("Carry on from night 2")
  wait(250ms)
  expect tab.color_at(css("#strip"), 23.0, 22.0).r > 150

  tab.resize(800, 380)
  tab.click("Pause")
  tab.click("Start over")
  tab.click("Go back")
  wait(7500ms)
  tab.resize(1280, 800)
  wait(250ms)
  expect tab.color_at(css("#strip"), 23.0, 22.0).r < 60
}

fn first_night_in_the_strip(tab: BrowserTab) -> List<TestColor> {
  [22.0, 44.0, 64.0].flat_map(y => [3.0, 10.0, 17.0].map(x => tab.color_at(css("#strip"), x, y)))
}

test "the strip looks as it would if painted afresh, whatever the window did meanwhile" {
  set_time_limit(120s)
  (width, height) = each((560, 600), (400, 600), (560, 380))
  starts_over = each(false, true)
  tab = open_title(saved: `{"seed":1,"spells":[0,240],"is_over":false}`)
  tab.resize(560, 600)
  tab.click("Swift")
  tab.click("Carry on from night 2")
  wait(250ms)

  tab.resize(width, height)
  if starts_over {
    for button in ["Pause", "Start over", "Go back"] { tab.click(button) }
  }

  wait(7500ms)
  tab.resize(560, 600)
  wait(250ms)
  painted = first_night_in_the_strip(tab)

  tab.reload()
  tab.click(css("button.primary"))
  wait(250ms)
  expect painted == first_night_in_the_strip(tab)
}
