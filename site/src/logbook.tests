import ./helpers { by_the_clock, played, slip_on_night_3 }

test "each night's losses lead from one night's survivors to the next's" {
  month = played(1000, tick => tick < 240)
  var alive = 1_000_000_000
  for row in entries(month) {
    alive -= row.hunted + row.starved
    expect row.alive == alive
  }

  expect alive == month.alive()
  expect entries(month).map(row => row.hunted > 0) == [true, true, false, false, false]
  expect entries(month).map(row => row.starved > 0) == [false, false, true, true, true]
}

test "a night ends at noon" {
  expect entries(played(240, _ => false)).map(row => row.bellies) == [16]
  expect entries(played(241, _ => false)).map(row => row.night) == [1, 2]
}

test "the verdict names what took the most" {
  expect verdict(played(480, _ => true)).contains("Hunters took")
  expect verdict(played(480, _ => false)).contains("Hunger took")
  expect verdict(played(1, _ => false)) == "A feast, and hardly an empty chair. Not one was lost."
}

expect in_millions(1_000_000_000) == "1,000 M" and in_millions(12_499_999) == "12 M"

test "a month that hasn't begun has one empty night" {
  expect entries(Month(1)) == [
    Entry { night: 1, moon: "New moon", hunted: 0, starved: 0, alive: 1_000_000_000, bellies: 50 },
  ]
}

expect in_millions(12_500_000) == "13 M"

test "the verdict's praise falls at 900, 700, 400 and 10 million" {
  var month = Month(1)
  while not month.is_over() {
    month.advance(:sink)
    opening = match month.alive() {
      900_000_000..=1_000_000_000 => "A feast"
      700_000_000..=899_999_999 => "A fine month"
      400_000_000..=699_999_999 => "There’s still a crowd"
      10_000_000..=399_999_999 => "A hard month"
      else => "Too few were left"
    }

    expect verdict(month).starts_with(opening)
  }
}

test "a pause offers each night that has had a tick, and suggests the night of six hours ago" {
  (tick, offered, suggested) =
    each((1, 1, 1), (59, 1, 1), (720, 3, 3), (721, 4, 3), (779, 4, 3), (780, 4, 4))
  month = slip_on_night_3(tick)
  expect offers(month).map(it => Int(it.night)) == List.filled_by(offered, i => i + 1)
  expect suggested_night(month) == suggested
}

expect offers(Month(1)).is_empty()

test "a chart suggests the night that lost most" {
  (rings, offered, worst) = each(
    (
      true,
      28,
      Offer {
        night: 14,
        moon: "Waxing gibbous",
        alive: 693_076_123,
        bellies: 23,
        lost: 125_378_550,
      },
    ),
    (
      false,
      18,
      Offer {
        night: 2,
        moon: "Waxing crescent",
        alive: 997_510_863,
        bellies: 16,
        lost: 203_830_329,
      },
    ),
  )
  month = played(6720, tick => rings and by_the_clock(tick))
  expect offers(month).size == offered and offers(month)[suggested_night(month) - 1] == worst
}
