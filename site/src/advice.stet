// What the player most needs to be told just now.
import ./calendar { ticks_per_hour }
import ./hunger
import ./light
import ./month { Month }
import ./signal { Call }
import ./sky

pub table Advice | words: Str                                         | is_urgent: Bool {
  hunted         | "Hunters are in the swarm! Only the dark is safe." | true
  let_go         | "Light ahead. Let go now, so they have time to dive." | true
  starving       | "They’re starving. Steer them into the green."     | true
  call_for_food  | "They’re starving, and there’s dark water ahead. Hold now." | true
  feeding        | "Supper! To hover, ring in pulses with only short gaps." | false
  passing        | "Your call is on its way down…"                    | false
  rising         | "They’ve heard you. Up they come."                 | false
  grazed         | "They’ve eaten this water bare. It takes two days to regrow." | false
  hushing        | "The silence takes time to reach them too."        | false
  sinking        | "Down they go, into the dark."                     | false
  call_now       | "Dark water ahead. Hold now: the call takes hours to reach them." | false
  moonlit        | "A moonlit night. Call them to just under the light, or risk a dash." | false
  keep_still     | "Safe in the deep. Wait for the light to fade."    | false
}

// The swarm is at home when its middle is this deep, and at the top when it's this shallow.
const home_layer = 25
const top_layer = 2

// A call has to last about this long to bring the swarm all the way up.
const climb_hours = 4

pub fn advise(month: Month, call: Call) -> Advice {
  // It warns of hunters just when they take more than one in 20,000 in a tick. It never cries
  // hunger falsely, and only food or hunters come before that warning.
  spec now = month.soundings[month.soundings.size - 1]
  spec is_starving = 5 * month.sea.belly < hunger.full_belly
  claim (result == :hunted) == (20_000 * now.caught.sum() > now.alive)
  claim if is_starving {
    result is :starving | :call_for_food | :feeding | :hunted | :let_go
  } else {
    result is not :starving | :call_for_food
  }

  // That other news can't hide hunger unless it's true.
  claim if result == :feeding { 5 * now.eaten > now.alive }
  claim if result == :let_go { call == :rise }

  // However full or empty the bellies are, it says to hold just when the swarm is at rest with dark
  // water ahead, unless there are hunters or a meal to tell of.
  spec is_at_rest = call == :sink and month.sea.signal.heard_at(month.sea.swarm.middle()) == :sink
  claim if result is not :hunted | :feeding {
    (result is :call_now | :call_for_food)
      == (is_at_rest and is_time_to_call(month) and not is_moon_in_the_way(month))
  }

  // It calls the swarm safe only if nobody has just been caught, and no call is on its way to it.
  claim if result == :keep_still {
    call == :sink
      and now.caught.sum() <= 0
      and every layer in 0..=25 { month.sea.signal.heard_at(layer) == :sink }
  }

  latest = month.soundings[month.tick()]
  if latest.caught.sum() > latest.alive / 20_000 { return :hunted }
  if call == :rise and not is_safe_to_call(month, 1) { return :let_go }
  if latest.eaten > latest.alive / 5 { return :feeding }

  if_fed = advise_if_fed(month, call)
  if latest.belly >= hunger.starving_below { return if_fed }
  if if_fed == :call_now { :call_for_food } else { :starving }
}

// What to say when there's no danger, meal or hunger to tell of.
fn advise_if_fed(month: Month, call: Call) -> Advice {
  middle = month.sea.swarm.middle()
  if month.sea.signal.heard_at(middle) == :rise {
    if call == :sink { return :hushing }
    return if middle <= top_layer { :grazed } else { :rising }
  }

  if call == :rise { return :passing }
  if middle < home_layer { return :sinking }
  if is_moon_in_the_way(month) { return :moonlit }
  if is_time_to_call(month) { return :call_now }

  // A call goes on sinking after it's let go, and the stragglers come home last.
  for layer in 0..middle {
    if month.sea.signal.heard_at(layer) == :rise { return :passing }
  }

  if month.at(month.tick()).caught.sum() > 0 { :sinking } else { :keep_still }
}

// The call of a timid player, who rings only when told to and lets go at the first warning.
pub fn obedient_call(month: Month) -> Call {
  should_call = match month.sea.signal.heard_at(0) {
    :rise => is_safe_to_call(month, 1)
    :sink => is_time_to_call(month)
  }

  if should_call { :rise } else { :sink }
}

fn is_time_to_call(month: Month) -> Bool {
  is_night_coming = sky.sun_height(month.tick() + climb_hours * ticks_per_hour) < 0.0
  month.sea.swarm.middle() >= home_layer and is_night_coming and is_safe_to_call(month, climb_hours)
}

fn is_moon_in_the_way(month: Month) -> Bool {
  arrival = month.tick() + climb_hours * ticks_per_hour
  sky.sun_height(arrival) < 0.0
    and sky.moonlight(arrival) > sky.sunlight(arrival)
    and light.is_bright(month.sky.light_at(arrival), 0)
}

// Whether hunters would take next to nothing if the call went on for some hours and then stopped.
fn is_safe_to_call(month: Month, hours: Int) -> Bool {
  calls =
    List.filled(hours * ticks_per_hour, Call.rise) + List.filled(7 * ticks_per_hour, Call.sink)
  month.forecast(calls).sum(sounding => sounding.caught.sum()) <= month.alive() / 1000
}

test "doing as it says gets a swarm fed and home on the first night" {
  var month = Month(1), call = Call.sink, heard = List<Advice>()
  for _ in 0..240 {
    advice = advise(month, call)
    if heard.last() != advice { heard.push(advice) }
    if advice == :call_now { call = :rise }
    if advice == :let_go { call = :sink }
    month.advance(call)
  }

  expect heard == [
    :keep_still, :call_now, :passing, :rising, :feeding, :grazed, :let_go, :hushing, :feeding,
    :sinking, :keep_still,
  ]
  expect month.alive() > 999_000_000 and month.sea.belly > hunger.full_belly / 2
}

test "it warns of hunters and of hunger" {
  var exposed = Month(1), unfed = Month(1)
  for _ in 0..240 {
    exposed.advance(:rise)
    unfed.advance(:sink)
  }

  expect advise(exposed, :rise) == :hunted and advise(unfed, :sink) == :starving
}

test "under a bright moon it doesn't tell the player to wait for the dark" {
  var month = Month(1)
  for tick in 0..calendar.noon_before(16) + 70 {
    month.advance(
      if tick < calendar.noon_before(16) and 40 <= tick % 240 < 140 { :rise } else { :sink }
    )
  }

  expect advise(month, :sink) == :moonlit
}

test "it doesn't call the swarm safe while a call is about to lift it into the noon" {
  var month = Month(1)
  for tick in 0..225 {
    month.advance(if 40 <= tick < 120 or tick >= 200 { :rise } else { :sink })
  }

  expect month.forecast(List.filled(70, Call.sink))[69].hunted - month.sea.hunted > 3_000_000
  expect advise(month, :sink) == :passing
}

test "a swarm that's called safe loses under one in a million if the player keeps still" (
  seed: month.Seed,
  delay: u8,
  ringing: u8,
) {
  // It has supper, and is then called for up to four hours, beginning between six and noon.
  var played = Month(seed)
  for tick in 0..180 + Int(delay) % 60 {
    played.advance(if 40 <= tick < 120 { :rise } else { :sink })
  }

  for _ in 0..ringing % 40 { played.advance(:rise) }
  for _ in 0..40 {
    if advise(played, :sink) == :keep_still {
      hunted = played.forecast(List.filled(70, Call.sink))[69].hunted - played.sea.hunted
      expect hunted < 1000
    }

    played.advance(:sink)
  }
}

test "a swarm that's never rung for is told when to hold, though it's starving" {
  hungry = "They’re starving. Steer them into the green."
  hold_now = "They’re starving, and there’s dark water ahead. Hold now."
  var month = Month(1)
  for tick in 0..=381 {
    told = advise(month, :sink)
    if tick >= 217 {
      expect (tick, told.words) == (tick, if 261 <= tick <= 380 { hold_now } else { hungry })
      expect told.is_urgent
    }

    if tick == 300 { expect advise(month, :rise).words == hungry }
    month.advance(:sink)
  }
}

test "a player who does just as the advice says comes home" {
  set_time_limit(120s)
  seed = each(1..=12)
  var month = Month(seed), call = Call.sink
  while not month.is_over() {
    words = advise(month, call).words
    if words.contains("Hold now") { call = :rise }
    if words.starts_with("Light ahead") or words.starts_with("Hunters are") { call = :sink }
    month.advance(call)
  }

  expect not month.has_scattered()
  if seed == 1 { expect month.alive() == 64_562_646 }
}
