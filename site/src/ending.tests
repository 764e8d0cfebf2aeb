import test_tabs { BrowserTab, TestColor, css, wait }
import ./helpers {
  carry_on_from, is_ringing, month_by_the_clock, open_title, play_try, played, retried, save_of,
  text_of,
}
import ./tries { Tries }

with test_tabs

// A week is 1,136 pixels wide and 226 high. `down` counts pixels from its surface.
fn chart_color(tab: BrowserTab, tick: Int, down: F64) -> TestColor {
  x = 48.0 + 1136.0 * F64(tick % 1680) / 1680.0
  tab.color_at(css("#chart"), x, 98.0 + 226.0 * F64(tick / 1680) + down)
}

test "the last noon ends the month, and a player who's still tapping doesn't skip the chart" {
  set_time_limit(120s)
  tab = open_title(saved: save_of(Tries(month_by_the_clock(ticks: 6712))))
  tab.click("Carry on from night 28")
  tab.key_down("space")
  wait(500ms)
  tab.key_up("space")
  tab.press("space")
  expect tab.is_disabled("Try a new sea")

  whole = month_by_the_clock()
  expect text_of(tab, "h1") == "{whole.alive().with_commas()} came home"
  expect tab.texts(css(".summary dd"))
    == [whole.sea.hunted, whole.sea.starved, whole.alive()].map(n => n.with_commas())

  wait(1s)
  tab.click("Play this sea again")
  expect text_of(tab, "#alive") == "1,000,000,000" and not is_ringing(tab)

  // The try that's handed on has the last eight ticks' call too.
  var next = Tries(month_by_the_clock(ticks: 6712))
  play_try(edit next, 6720, _ => true)
  next.start_over()
  expect tab.stored(:local, "month") == save_of(next)
}

test "the chart shows the journeys, the losses by moonlight and the survivors" {
  tab = carry_on_from(Tries(month_by_the_clock()), screen: :desktop)

  // On the second night the swarm is gold at 15 meters, and the next noon it's blue at 285.
  expect chart_color(tab, 360, 7.0).r > 150 and chart_color(tab, 360, 125.0).b < 40
  expect chart_color(tab, 480, 7.0).r < 60 and chart_color(tab, 480, 125.0).b > 150

  moonlit = chart_color(tab, 15 * 240 + 120, 7.0)
  expect moonlit.r > 150 and moonlit.g < moonlit.b

  // The ribbon ends as a third alive, a seventh starved and half hunted, from the bottom up.
  (alive, starved, hunted) =
    (chart_color(tab, 6700, 155.0), chart_color(tab, 6700, 149.0), chart_color(tab, 6700, 142.0))
  expect alive == chart_color(tab, 100, 138.0) and (alive.r, alive.b) == (40, 88)
  expect (starved.r, starved.b) == (61, 95) and (hunted.r, hunted.b) == (83, 46)
}

test "a swarm that dwindles away ends the month early, and sets no record" {
  tab = carry_on_from(Tries(played(6720, _ => false)), screen: :desktop)
  expect text_of(tab, "h1") == "The swarm scattered on night 18"
  expect text_of(tab, ".verdict").contains("Hunger took the most")
  expect tab.count(css("#best")) == 0
}

test "the picture is wide in a window of 760 pixels, and tall in a narrower one" {
  set_time_limit(120s)
  tab = carry_on_from(Tries(month_by_the_clock()))
  for (window_width, width, height) in [(760, "3000", "2420"), (759, "1100", "4115")] {
    tab.resize(window_width, 800)
    expect tab.attribute(css("#chart"), "width") == width
    expect tab.attribute(css("#chart"), "height") == height
  }

  expect text_of(tab, ".verdict")
    == "A hard month, but the swarm lives on. Hunters took the most. Let go sooner, and hover below the moonlight."
}

test "the chart can be saved as a picture" {
  tab = carry_on_from(Tries(month_by_the_clock()), screen: :desktop)
  tab.click("Save the chart")

  // The browser encodes the picture in real time, which the test's clock doesn't measure.
  while tab.downloads().is_empty() { wait(10ms) }
  expect tab.downloads().map(file => file.name) == ["supper-sea-1.png"]
}

test "the table has every night's figures, and can be sorted to find the worst" {
  month = month_by_the_clock()
  tab = carry_on_from(Tries(month), screen: :desktop)
  tab.click(css("summary"))
  expect tab.texts(css("tbody tr > :first-child")) == List.filled_by(28, i => "{i + 1}")

  (before, after) = (month.at(11 * 240), month.at(12 * 240))
  figures = [after.hunted - before.hunted, after.starved - before.starved, after.alive]
  row = tab.texts(css("tbody tr:nth-child(12) > *"))
  expect row[1] == "Waxing gibbous" and row[5] == "{after.belly / 1080}%"
  expect row[2..5] == figures.map(count => count.with_commas())

  tab.click(test_tabs.role(:button, "Hunted"))
  expect tab.texts(css("tbody tr > :first-child")).last() == "14"
}

test "a waxing moon is lit on the right, and a waning moon on the left" {
  tab = carry_on_from(Tries(month_by_the_clock()), screen: :desktop)
  (first_quarter, last_quarter) = (7 * 240 + 120, 21 * 240 + 120)
  sides = [first_quarter - 7, first_quarter + 7, last_quarter - 7, last_quarter + 7]
  expect sides.map(tick => chart_color(tab, tick, -17.0).r > 200) == [false, true, true, false]
}

test "the chart and its picture count the retries" {
  set_time_limit(120s)
  (retries, words) = each((0, ""), (1, " with 1 retry"), (3, " with 3 retries"))
  tab = open_title(saved: save_of(retried(month_by_the_clock(), retries: retries)))
  tab.click("See your last chart")
  expect text_of(tab, "h1") == "343,055,264 came home{words}"

  // In the picture, "came home" has ended by here.
  xs = List.filled_by(12, i => 225.0 + F64(i))
  expect xs.any(x => tab.color_at(css("#chart"), x, 45.0).r > 100) == (retries > 0)
}
