// These tests play whole months, to check that the game rewards what it's meant to.
import ./helpers { calls_of, month_by_the_clock, play, played, played_with }

// Once an hour, tries some ways to spend the next nine, and begins the best of them.
fn play_carefully(seed: Int) -> Month {
  var month = Month(seed)
  plans = [(0, 0), (0, 10), (0, 20), (0, 40), (0, 60), (10, 20), (10, 40), (20, 40), (20, 70)]
  while not month.is_over() {
    (from, to) = plans.max_by(plan => worth(month, plan.0, plan.1)) else panic("there are plans")
    play(edit month, month.tick() + 10, _ => from == 0 and to > 0)
  }

  month
}

fn worth(month: Month, call_from: Int, call_to: Int) -> Int {
  var future = copy month.sea
  for step in 0..90 {
    tick = month.tick() + 1 + step
    call: Call = if call_from <= step < call_to { :rise } else { :sink }
    _ = future.advance(call, month.sky.light_at(tick), patches.bloom_at(month.patches, tick))
  }

  future.swarm.population() + 100 * future.belly
}

test "a swarm that's never called is never hunted, and starves" {
  month = played(6720, _ => false)
  expect month.sea.hunted == 0
  expect month.alive() < smallest_swarm and month.tick() < month_ticks
}

test "a swarm that's never sent down is eaten within ten days" {
  month = played(6720, _ => true)
  expect month.sea.hunted > 990_000_000 and month.tick() < 2400
}

test "ignoring the moon loses over half of the swarm, and care saves three quarters" {
  set_time_limit(120s)
  seed = each(1..=3)
  expect 100_000_000 < month_by_the_clock(seed: seed).alive() < 500_000_000
  expect play_carefully(seed).alive() > 750_000_000
}

test "a month stops after 28 days" {
  var month = month_by_the_clock()
  month.advance(:rise)
  expect month.tick() == 6720
}

test "a forecast is what then happens" {
  var month = played(300, _ => false)
  forecast = month.forecast(List.filled(100, Call.rise))
  play(edit month, 400, _ => true)
  expect month.soundings[301..] == forecast
}

test "the record of calls gives what each layer is hearing" (calls: List<Call>) {
  month = played_with(calls)
  for layer in 0..30 {
    expect month.heard_at(month.tick(), layer) == month.sea.signal.heard_at(layer)
  }
}

test "the outlook for food is right if the swarm stays away" {
  var month = Month(1)
  outlook = month.food_outlook(200)
  play(edit month, 200, _ => false)
  expect month.soundings[1..].map(sounding => sounding.food) == outlook
}

test "pulses with short gaps hold the swarm at one depth, as the advice says" {
  var month = Month(1)
  for tick in 0..160 {
    month.advance(if tick < 45 or tick % 10 < 7 { :rise } else { :sink })

    // The swarm bobs with each pulse, so this looks at the same moment in each.
    if tick >= 60 and tick % 10 == 0 { expect 13 <= month.sea.swarm.middle() <= 15 }
  }
}

test "the first patch shows in the soundings from its first tick to its last" {
  month = played(120, _ => false)
  expect month.at(79).food[2] == 6_000_000_000 and month.at(80).food[2] == 6_270_000_000
  expect month.at(118).food[2] < month.at(119).food[2]
  expect month.at(120).food[2] < month.at(119).food[2]
}

test "a month has the weather of its own seed" (seed: Seed) {
  expect Month(seed).sky == Sky.from_seed(seed) and Month(seed).patches == patches.from_seed(seed)
}

// A save is only a seed and some calls, and a shared address only a seed. So if these figures
// change, so does every saved month and every sea that's been shared. They were recorded from a
// run.
test "the same calls in the same sea end as they always have" {
  (seed, hunted, starved) = each((1, 510_400_053, 146_544_683), (42, 547_665_725, 149_006_613))
  month = month_by_the_clock(seed: seed)
  expect (month.sea.hunted, month.sea.starved) == (hunted, starved)
}

test "a rewound month is the month as it was at that noon, and goes on as that would have" (
  seed: Seed,
  spells: [u8; 12],
  choice: u8,
  later: List<Call>,
) {
  var month = Month(seed), at_noon: List<Month> = [Month(seed)]
  for call in calls_of(spells) {
    month.advance(call)
    if month.tick() == 240 * at_noon.size { at_noon.push(month) }
  }

  night = Int(choice) % at_noon.size + 1
  var original = copy at_noon[night - 1]
  month.rewind(night)
  expect month == original
  for call in later {
    month.advance(call)
    original.advance(call)
  }

  expect month == original
}
