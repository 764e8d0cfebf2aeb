// How deep hunters see, some hours after a midnight.
fn sight(sky: Sky, night: Int, hours: Int) -> F64 {
  light.sight_meters(sky.light_at(midnight_of(night) + hours * 10))
}

test "noon lights 210 meters, and the night of the new moon lights none" {
  expect sight(Sky {}, 1, -12) == 210.0
  for hours in -5..=5 { expect sight(Sky {}, 1, hours) == 0.0 }
}

test "a waxing moon lights the evening, and a waning moon the morning" {
  expect sight(Sky {}, 8, -4) > 60.0 and sight(Sky {}, 8, 4) == 0.0
  expect sight(Sky {}, 22, -4) == 0.0 and sight(Sky {}, 22, 4) > 60.0
}

test "a full moon lights the whole night, except in its eclipse" {
  for hours in -4..=4 { expect sight(Sky {}, 14, hours) > 50.0 }
  expect sight(Sky {}, 15, -3) > 90.0 and sight(Sky {}, 15, 3) > 90.0
  for hours in -1..=1 { expect sight(Sky {}, 15, hours) == 0.0 }
}

test "a thick cloud hides the moon until it has passed" {
  cloudy = Sky { clouds: [Cloud { middle: midnight_of(14), half_ticks: 20, thickness: 1.0 }] }
  expect sight(cloudy, 14, 0) == 0.0
  expect sight(cloudy, 14, 2) == sight(Sky {}, 14, 2)
}

test "clouds only ever darken, and spare the first night" (seed: u16, tick: u16) {
  (cloudy, clear) = (Sky.from_seed(seed).light_at(tick), Sky {}.light_at(tick))
  expect if tick < 240 { cloudy == clear } else { cloudy <= clear }
}

expect Sky.from_seed(1) != Sky.from_seed(2)

test "the moon is overhead at each of its peaks" {
  peaks = moon_peaks(0, month_ticks)
  expect peaks.size == 27 and peaks.has(midnight_of(15))
  expect peaks.all(tick => moon_height(tick) > 0.999)
}

test "each night is named for the moon at its midnight" {
  for night in 1..=28 {
    age = moon_age(midnight_of(night))
    name = moon_name(night)
    expect (name == "Lunar eclipse") == (eclipse(midnight_of(night)) > 0.0)
    expect (name == "First quarter") == (age == 0.25) and (name == "Last quarter") == (age == 0.75)
    expect name.starts_with("Waxing") == (0.0 < age < 0.5 and age != 0.25)
    expect name.ends_with("gibbous") == (0.25 < age < 0.75 and age != 0.5)
  }
}
