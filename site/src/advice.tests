import ./helpers { by_the_clock, play, played }

test "doing as it says gets a swarm fed and home on the first night" {
  var month = Month(1), call = Call.sink, heard = List<Advice>()
  for _ in 0..240 {
    advice = advise(month, call)
    if heard.last() != advice { heard.push(advice) }
    if advice == :call_now { call = :rise }
    if advice == :let_go { call = :sink }
    month.advance(call)
  }

  expect heard == [
    :keep_still, :call_now, :passing, :rising, :feeding, :grazed, :let_go, :hushing, :feeding,
    :sinking, :keep_still,
  ]
  expect month.alive() > 999_000_000 and month.sea.belly > hunger.full_belly / 2
}

test "it warns of hunters and of hunger" {
  (exposed, unfed) = (played(240, _ => true), played(240, _ => false))
  expect advise(exposed, :rise) == :hunted and advise(unfed, :sink) == :starving
}

test "under a bright moon it doesn't tell the player to wait for the dark" {
  noon = calendar.noon_before(16)
  month = played(noon + 70, tick => tick < noon and by_the_clock(tick))
  expect advise(month, :sink) == :moonlit
}

test "it doesn't call the swarm safe while a call is about to lift it into the noon" {
  month = played(225, tick => 40 <= tick < 120 or tick >= 200)
  expect month.forecast(List.filled(70, Call.sink))[69].hunted - month.sea.hunted > 3_000_000
  expect advise(month, :sink) == :passing
}

test "a swarm that's called safe loses under one in a million if the player keeps still" (
  seed: month.Seed,
  delay: u8,
  ringing: u8,
) {
  // It has supper, and is then called for up to four hours, beginning between six and noon.
  var month = played(180 + Int(delay) % 60, tick => 40 <= tick < 120, seed: seed)
  play(edit month, month.tick() + ringing % 40, _ => true)
  for _ in 0..40 {
    if advise(month, :sink) == :keep_still {
      hunted = month.forecast(List.filled(70, Call.sink))[69].hunted - month.sea.hunted
      expect hunted < 1000
    }

    month.advance(:sink)
  }
}

test "a swarm that's never rung for is told when to hold, though it's starving" {
  hungry = "They’re starving. Steer them into the green."
  hold_now = "They’re starving, and there’s dark water ahead. Hold now."
  var month = Month(1)
  for tick in 0..=381 {
    told = advise(month, :sink)
    if tick >= 217 {
      expect (tick, told.words) == (tick, if 261 <= tick <= 380 { hold_now } else { hungry })
      expect told.is_urgent
    }

    if tick == 300 { expect advise(month, :rise).words == hungry }
    month.advance(:sink)
  }
}

test "a player who does just as the advice says comes home" {
  set_time_limit(120s)
  seed = each(1..=12)
  var month = Month(seed), call = Call.sink
  while not month.is_over() {
    words = advise(month, call).words
    if words.contains("Hold now") { call = :rise }
    if words.starts_with("Light ahead") or words.starts_with("Hunters are") { call = :sink }
    month.advance(call)
  }

  expect not month.has_scattered()
  if seed == 1 { expect month.alive() == 64_562_646 }
}
