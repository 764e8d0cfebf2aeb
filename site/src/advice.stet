// What the player most needs to be told just now.
import ./calendar { ticks_per_hour }
import ./hunger
import ./light
import ./month { Month }
import ./signal { Call }
import ./sky

pub table Advice | words: Str                                         | is_urgent: Bool {
  hunted         | "Hunters are in the swarm! Only the dark is safe." | true
  let_go         | "Light ahead. Let go now, so they have time to dive." | true
  starving       | "They’re starving. Steer them into the green."     | true
  call_for_food  | "They’re starving, and there’s dark water ahead. Hold now." | true
  feeding        | "Supper! To hover, ring in pulses with only short gaps." | false
  passing        | "Your call is on its way down…"                    | false
  rising         | "They’ve heard you. Up they come."                 | false
  grazed         | "They’ve eaten this water bare. It takes two days to regrow." | false
  hushing        | "The silence takes time to reach them too."        | false
  sinking        | "Down they go, into the dark."                     | false
  call_now       | "Dark water ahead. Hold now: the call takes hours to reach them." | false
  moonlit        | "A moonlit night. Call them to just under the light, or risk a dash." | false
  keep_still     | "Safe in the deep. Wait for the light to fade."    | false
}

// The swarm is at home when its middle is this deep, and at the top when it's this shallow.
const home_layer = 25
const top_layer = 2

// A call has to last about this long to bring the swarm all the way up.
const climb_hours = 4

pub fn advise(month: Month, call: Call) -> Advice {
  // It warns of hunters just when they take more than one in 20,000 in a tick. It never cries
  // hunger falsely, and only food or hunters come before that warning.
  spec now = month.soundings[month.soundings.size - 1]
  spec is_starving = 5 * month.sea.belly < hunger.full_belly
  claim (result == :hunted) == (20_000 * now.caught.sum() > now.alive)
  claim if is_starving {
    result is :starving | :call_for_food | :feeding | :hunted | :let_go
  } else {
    result is not :starving | :call_for_food
  }

  // That other news can't hide hunger unless it's true.
  claim if result == :feeding { 5 * now.eaten > now.alive }
  claim if result == :let_go { call == :rise }

  // However full or empty the bellies are, it says to hold just when the swarm is at rest with dark
  // water ahead, unless there are hunters or a meal to tell of.
  spec is_at_rest = call == :sink and month.sea.signal.heard_at(month.sea.swarm.middle()) == :sink
  claim if result is not :hunted | :feeding {
    (result is :call_now | :call_for_food)
      == (is_at_rest and is_time_to_call(month) and not is_moon_in_the_way(month))
  }

  // It calls the swarm safe only if nobody has just been caught, and no call is on its way to it.
  claim if result == :keep_still {
    call == :sink
      and now.caught.sum() <= 0
      and every layer in 0..=25 { month.sea.signal.heard_at(layer) == :sink }
  }

  latest = month.soundings[month.tick()]
  if latest.caught.sum() > latest.alive / 20_000 { return :hunted }
  if call == :rise and not is_safe_to_call(month, 1) { return :let_go }
  if latest.eaten > latest.alive / 5 { return :feeding }

  if_fed = advise_if_fed(month, call)
  if latest.belly >= hunger.starving_below { return if_fed }
  if if_fed == :call_now { :call_for_food } else { :starving }
}

// What to say when there's no danger, meal or hunger to tell of.
fn advise_if_fed(month: Month, call: Call) -> Advice {
  middle = month.sea.swarm.middle()
  if month.sea.signal.heard_at(middle) == :rise {
    if call == :sink { return :hushing }
    return if middle <= top_layer { :grazed } else { :rising }
  }

  if call == :rise { return :passing }
  if middle < home_layer { return :sinking }
  if is_moon_in_the_way(month) { return :moonlit }
  if is_time_to_call(month) { return :call_now }

  // A call goes on sinking after it's let go, and the stragglers come home last.
  for layer in 0..middle {
    if month.sea.signal.heard_at(layer) == :rise { return :passing }
  }

  if month.at(month.tick()).caught.sum() > 0 { :sinking } else { :keep_still }
}

// The call of a timid player, who rings only when told to and lets go at the first warning.
pub fn obedient_call(month: Month) -> Call {
  should_call = match month.sea.signal.heard_at(0) {
    :rise => is_safe_to_call(month, 1)
    :sink => is_time_to_call(month)
  }

  if should_call { :rise } else { :sink }
}

fn is_time_to_call(month: Month) -> Bool {
  is_night_coming = sky.sun_height(month.tick() + climb_hours * ticks_per_hour) < 0.0
  month.sea.swarm.middle() >= home_layer and is_night_coming and is_safe_to_call(month, climb_hours)
}

fn is_moon_in_the_way(month: Month) -> Bool {
  arrival = month.tick() + climb_hours * ticks_per_hour
  sky.sun_height(arrival) < 0.0
    and sky.moonlight(arrival) > sky.sunlight(arrival)
    and light.is_bright(month.sky.light_at(arrival), 0)
}

// Whether hunters would take next to nothing if the call went on for some hours and then stopped.
fn is_safe_to_call(month: Month, hours: Int) -> Bool {
  calls =
    List.filled(hours * ticks_per_hour, Call.rise) + List.filled(7 * ticks_per_hour, Call.sink)
  month.forecast(calls).sum(sounding => sounding.caught.sum()) <= month.alive() / 1000
}
