import ./helpers {
  by_the_clock, month_by_the_clock, play_try, played, silent_on_night_14, skipping_night_14,
  slip_on_night_3,
}

test "a better night 3 is ahead of the slip, until the earlier try runs out" {
  var tries = Tries(slip_on_night_3(730))
  expect tries.current.alive() == 999_103_771 and tries.lead() is none
  tries.go_back(3)
  expect tries.current == slip_on_night_3(480) and tries.lead() == 0
  for (until, lead) in [(700, some(688_873)), (730, some(896_229)), (731, none)] {
    play_try(edit tries, until, by_the_clock)
    expect tries.lead() == lead
  }
}

test "the same calls from night 14 are level throughout" {
  var tries = Tries(month_by_the_clock())
  tries.go_back(14)
  for until in 3120..=6720 {
    play_try(edit tries, until, by_the_clock)
    expect tries.lead() == 0
  }

  expect tries.current.alive() == 343_055_264 and tries.earlier == tries.current
}

test "keeping silent on night 14 is ahead at first, and then behind" {
  var tries = Tries(month_by_the_clock())
  tries.go_back(14)
  play_try(edit tries, 3360, _ => false)
  expect tries.lead() == 14_123_587
  play_try(edit tries, 3600, by_the_clock)
  expect tries.lead() == -57_202_344
  play_try(edit tries, 6720, by_the_clock)
  expect tries.current.alive() == 305_566_838
}

test "the try that's kept got further, or else has more shrimp, or else was kept already" {
  // Each pair is a try's last tick, and the end of its call from midnight. A short call costs
  // nothing, and one that lasts all morning costs millions.
  (first, second, is_replaced) = each(
    ((230, 130), (231, 230), true),
    ((231, 230), (230, 130), false),
    ((230, 230), (230, 130), true),
    ((230, 130), (230, 230), false),
    ((230, 130), (230, 125), false),
  )
  earlier = played(first.0, tick => 120 <= tick < first.1)
  var tries = Tries(earlier)
  tries.go_back(1)
  play_try(edit tries, second.0, tick => 120 <= tick < second.1)
  left = tries.current
  starts_over = each(false, true)
  if starts_over { tries.start_over() } else { tries.go_back(1) }
  expect left != earlier and tries.earlier == if is_replaced { left } else { earlier }
  expect tries.current == Month(1) and tries.history.retries == if starts_over { 0 } else { 2 }
}

test "returning swaps the tries, and isn't a retry" {
  var tries = Tries(slip_on_night_3(730))
  tries.go_back(2)
  tries.swap()
  expect tries.current == slip_on_night_3(730) and tries.earlier == slip_on_night_3(240)
  expect tries.history.retries == 1 and tries.lead() is none
}

test "a whole month races the last one, and comes home as it would alone, with no retry" {
  var tries = Tries(silent_on_night_14())
  expect tries.score() == some(:without_retries(305_566_838))
  tries.start_over()
  expect tries.current == Month(1) and tries.lead() == 0
  for (until, lead) in [(3360, -14_123_587), (3600, 57_202_344), (6720, 37_488_426)] {
    play_try(edit tries, until, by_the_clock)
    expect tries.lead() == lead
  }

  expect tries.current == month_by_the_clock()
  expect tries.score() == some(:without_retries(343_055_264))
}

test "the best month is handed on, and not the latest" {
  var tries = Tries(month_by_the_clock())
  tries.start_over()
  play_try(edit tries, 6720, skipping_night_14)
  expect tries.current.alive() == 305_566_838
  tries.start_over()
  expect tries.earlier?.alive() == 343_055_264
}

test "a try with no tick is never handed on, and doesn't push out one that has any" {
  var tries = Tries(Month(1))
  tries.start_over()
  expect tries == Tries(Month(1))
  tries.advance(:rise)
  for _ in 0..2 { tries.start_over() }
  expect tries.earlier == played(1, _ => true)
  tries.swap()
  tries.start_over()
  expect tries.earlier == played(1, _ => true)
}

test "going back in a month that was handed a try keeps the furthest, and is its first retry" {
  var tries = Tries(month_by_the_clock())
  tries.start_over()
  play_try(edit tries, 300, by_the_clock)
  tries.go_back(2)
  play_try(edit tries, 6720, by_the_clock)
  expect tries.earlier?.alive() == 343_055_264 and tries.history.retries == 1
  expect tries.score() == some(:with_retries(343_055_264))
}

test "a retried try that's handed on stays out of the first record, and the new try doesn't" {
  // It's left at its end, or a tick short to be finished in a later month.
  (left_at, months) = (each(6720, 6719), each(1, 2))
  var tries = Tries(month_by_the_clock(ticks: 3360))
  tries.go_back(14)
  play_try(edit tries, left_at, by_the_clock)
  for _ in 0..months {
    tries.start_over()
    tries.swap()
  }

  play_try(edit tries, 6720, by_the_clock)
  expect tries.history.retries == 0 and tries.score() == some(:with_retries(343_055_264))
  tries.swap()
  play_try(edit tries, 6720, by_the_clock)
  expect tries.score() == some(:without_retries(343_055_264))
}

test "a try with no retry counts toward the first record, even once it has pushed out a retried one" {
  var tries = Tries(slip_on_night_3(730))
  tries.go_back(3)
  tries.start_over()
  play_try(edit tries, 731, by_the_clock)
  tries.start_over()
  tries.swap()
  play_try(edit tries, 6720, by_the_clock)
  expect tries.score() == some(:without_retries(343_055_264))
}
