// A month at sea: its weather, the swarm, and a record of all that has happened so far.
import ./calendar { month_ticks }
import ./hunger { Belly }
import ./patches { Patch }
import ./sea { Sea }
import ./signal { Call }
import ./sky { Sky }
import ./water { layer_count }

// A month ends early if the swarm falls below this.
pub const smallest_swarm = 10_000_000

// A seed decides a month's clouds and patches.
pub const last_seed = 9999
pub type Seed = Int where 1 <= it <= last_seed

// The state of the sea at one tick, and what happened on the way to it.
pub data Sounding {
  call: Call,
  counts: List<Int>,
  caught: List<Int>,
  food: List<Int>,
  eaten: Int,
  belly: Belly,
  alive: Int,
  hunted: Int,
  starved: Int,
}

pub type Month {
  pub readonly seed: Seed,
  pub readonly sky: Sky,
  pub readonly patches: List<Patch>,
  pub readonly sea: Sea,
  // There's one for each tick, from 0 up to now.
  pub readonly soundings: List<Sounding>,
}

pub fn Month.new(seed: Seed) -> Month {
  start = Sea()
  nothing = List.filled(layer_count, 0)
  soundings: List<Sounding> = [sound(start, sea.Events { caught: nothing, eaten: nothing })]
  Month { seed, sky: Sky.from_seed(seed), patches: patches.from_seed(seed), sea: start, soundings }
}

pub fn Month.tick(self) -> Int { @soundings.size - 1 }

pub fn Month.alive(self) -> Int { @sea.swarm.population() }

pub fn Month.has_scattered(self) -> Bool { @alive() < smallest_swarm }

pub fn Month.is_over(self) -> Bool { @tick() >= month_ticks or @has_scattered() }

// Before the month began, the swarm was resting just as it is at tick 0.
pub fn Month.at(self, tick: Int) -> read Sounding { @soundings[max(tick, 0)] }

// A layer hears what was called as many ticks before as it is layers down.
pub fn Month.heard_at(self, tick: Int, layer: Int) -> Call {
  if tick < layer { :sink } else { @soundings[tick - layer].call }
}

pub fn Month.advance(edit self, call: Call) {
  if @is_over() { return }
  next = @tick() + 1
  events = @sea.advance(call, @sky.light_at(next), patches.bloom_at(@patches, next))
  @soundings.push(sound(@sea, events))
}

// The soundings that would follow if these calls were made, one in each tick.
pub fn Month.forecast(self, calls: [Call]) -> List<Sounding> {
  var future = copy @sea, soundings = List<Sounding>()
  for ahead, call in calls {
    tick = @tick() + 1 + ahead
    events = future.advance(call, @sky.light_at(tick), patches.bloom_at(@patches, tick))
    soundings.push(sound(future, events))
  }

  soundings
}

// The food in each layer for some ticks to come, if none of it is eaten.
pub fn Month.food_outlook(self, ticks: Int) -> List<List<Int>> {
  var food = copy @sea.food, outlook = List<List<Int>>()
  for tick in @tick() + 1..=@tick() + ticks {
    food.regrow(patches.bloom_at(@patches, tick))
    outlook.push(food.amounts)
  }

  outlook
}

fn sound(now: Sea, events: sea.Events) -> Sounding {
  Sounding {
    call: now.signal.heard_at(0),
    counts: now.swarm.counts,
    caught: events.caught,
    food: now.food.amounts,
    eaten: events.eaten.sum(),
    belly: now.belly,
    alive: now.swarm.population(),
    hunted: now.hunted,
    starved: now.starved,
  }
}
