fn played(ticks: Int, calls_until: Int) -> Month {
  var month = Month(1)
  for tick in 0..ticks {
    month.advance(if tick < calls_until { :rise } else { :sink })
  }

  month
}

test "each night's losses lead from one night's survivors to the next's" {
  month = played(1000, 240)
  var alive = 1_000_000_000
  for row in entries(month) {
    alive -= row.hunted + row.starved
    expect row.alive == alive
  }

  expect alive == month.alive()
  expect entries(month).map(row => row.hunted > 0) == [true, true, false, false, false]
  expect entries(month).map(row => row.starved > 0) == [false, false, true, true, true]
}

test "a night ends at noon" {
  expect entries(played(240, 0)).map(row => row.bellies) == [16]
  expect entries(played(241, 0)).map(row => row.night) == [1, 2]
}

test "the verdict names what took the most" {
  expect verdict(played(480, 480)).contains("Hunters took")
  expect verdict(played(480, 0)).contains("Hunger took")
  expect verdict(played(1, 0)) == "A feast, and hardly an empty chair. Not one was lost."
}

expect in_millions(1_000_000_000) == "1,000 M" and in_millions(12_499_999) == "12 M"

test "a month that hasn't begun has one empty night" {
  expect entries(played(0, 0)) == [
    Entry { night: 1, moon: "New moon", hunted: 0, starved: 0, alive: 1_000_000_000, bellies: 50 },
  ]
}

expect in_millions(12_500_000) == "13 M"

test "the verdict's praise falls at 900, 700, 400 and 10 million" {
  var month = Month(1)
  while not month.is_over() {
    month.advance(:sink)
    opening = match month.alive() {
      900_000_000..=1_000_000_000 => "A feast"
      700_000_000..=899_999_999 => "A fine month"
      400_000_000..=699_999_999 => "There’s still a crowd"
      10_000_000..=399_999_999 => "A hard month"
      else => "Too few were left"
    }

    expect verdict(month).starts_with(opening)
  }
}
