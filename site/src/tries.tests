import ./helpers { by_the_clock, played, slip_on_night_3 }

fn play(edit tries: Tries, until: Int, rings: fn(Int) -> Bool) {
  for tick in tries.current.tick()..until {
    tries.advance(if rings(tick) { :rise } else { :sink })
  }
}

test "a better night 3 is ahead of the slip, until the earlier try runs out" {
  var tries = Tries(slip_on_night_3(730))
  expect tries.current.alive() == 999_103_771 and tries.lead() is none
  tries.go_back(3)
  expect tries.current == slip_on_night_3(480) and tries.lead() == 0
  for (until, lead) in [(700, some(688_873)), (730, some(896_229)), (731, none)] {
    play(edit tries, until, tick => by_the_clock(tick))
    expect tries.lead() == lead
  }
}

test "the same calls from night 14 are level throughout" {
  var tries = Tries(played(6720, tick => by_the_clock(tick)))
  tries.go_back(14)
  for until in 3120..=6720 {
    play(edit tries, until, tick => by_the_clock(tick))
    expect tries.lead() == 0
  }

  expect tries.current.alive() == 343_055_264 and tries.earlier == tries.current
}

test "keeping silent on night 14 is ahead at first, and then behind" {
  var tries = Tries(played(6720, tick => by_the_clock(tick)))
  tries.go_back(14)
  play(edit tries, 3360, _ => false)
  expect tries.lead() == 14_123_587
  play(edit tries, 3600, tick => by_the_clock(tick))
  expect tries.lead() == -57_202_344
  play(edit tries, 6720, tick => by_the_clock(tick))
  expect tries.current.alive() == 305_566_838
}

test "the try that's kept got further, or else has more shrimp, or else was kept already" {
  // Each pair is a try's last tick, and the end of its call from midnight. A short call costs
  // nothing, and one that lasts all morning costs millions.
  (first, second, is_replaced) = each(
    ((230, 130), (231, 230), true),
    ((231, 230), (230, 130), false),
    ((230, 230), (230, 130), true),
    ((230, 130), (230, 230), false),
    ((230, 130), (230, 125), false),
  )
  earlier = played(first.0, tick => 120 <= tick < first.1)
  var tries = Tries(earlier)
  tries.go_back(1)
  play(edit tries, second.0, tick => 120 <= tick < second.1)
  left = tries.current
  tries.go_back(1)
  expect left != earlier and tries.earlier == if is_replaced { left } else { earlier }
  expect tries.current == Month(1) and tries.retries == 2
}

test "returning swaps the tries, and isn't a retry" {
  var tries = Tries(slip_on_night_3(730))
  tries.go_back(2)
  tries.swap()
  expect tries.current == slip_on_night_3(730) and tries.earlier == slip_on_night_3(240)
  expect tries.retries == 1 and tries.lead() is none
}
