// A month at sea: its weather, the swarm, and a record of all that has happened so far.
import ./calendar { Night, month_ticks, noon_before, ticks_per_day }
import ./food
import ./hunger { Belly }
import ./light { Light, is_bright }
import ./patches { Patch }
import ./sea { Sea }
import ./signal { Call }
import ./sky { Sky }
import ./water { layer_count }

// A month ends early if the swarm falls below this.
pub const smallest_swarm = 10_000_000

// A seed decides a month's clouds and patches.
pub const last_seed = 9999
pub type Seed = Int where 1 <= it <= last_seed

// The state of the sea at one tick, and what happened on the way to it.
pub type Sounding {
  pub readonly call: Call,
  pub readonly counts: List<Int>,
  pub readonly caught: List<Int>,
  pub readonly food: List<Int>,
  pub readonly eaten: Int,
  pub readonly belly: Belly,
  pub readonly alive: Int,
  pub readonly hunted: Int,
  pub readonly starved: Int,
}
  claim @counts.size == layer_count and @caught.size == layer_count and @food.size == layer_count
  claim every count in @counts { count >= 0 }
  // Every one of the billion is accounted for.
  claim @alive == @counts.sum() and @hunted >= 0 and @starved >= 0
  claim @alive + @hunted + @starved == 1_000_000_000

spec fn Sounding.shows(self, now: Sea) -> Bool {
  @call == now.signal.heard_at(0)
    and @counts == now.swarm.counts
    and @food == now.food.amounts
    and @belly == now.belly
    and @hunted == now.hunted
    and @starved == now.starved
}

// Nobody has come back to life, and the catch came from the lit layers and spared none of them.
spec fn Sounding.follows(self, previous: Sounding, surface_light: Light) -> Bool {
  @hunted == previous.hunted + @caught.sum()
    and @hunted >= previous.hunted
    and @starved >= previous.starved
    and every layer in 0..layer_count {
      if is_bright(surface_light, layer) {
        @caught[layer] > 0 or @counts[layer] == 0
      } else {
        @caught[layer] == 0
      }
    }
}

pub type Month {
  pub readonly seed: Seed,
  pub readonly sky: Sky,
  pub readonly patches: List<Patch>,
  pub readonly sea: Sea,
  // There's one for each tick, from 0 up to now.
  pub readonly soundings: List<Sounding>,
  // The whole sea as it was at each noon so far, to go back to.
  noons: List<Sea>,
}
  claim 1 <= @soundings.size <= month_ticks + 1
  claim @soundings[0].alive == 1_000_000_000 and @soundings[0].caught.all(count => count == 0)
  // The gauges read the sea and the chart reads the soundings, so the two have to agree.
  claim @soundings[@soundings.size - 1].shows(@sea)
  // The chart draws each tick's catch over that tick's light.
  claim every tick in 1..@soundings.size {
    @soundings[tick].follows(@soundings[tick - 1], @sky.light_at(tick))
  }
  // A layer is hearing what was called as many ticks ago as it is layers down.
  claim every layer in 0..layer_count {
    made_at = @soundings.size - 1 - layer
    @sea.signal.heard_at(layer) == if made_at < 0 { :sink } else { @soundings[made_at].call }
  }
  // Each noon's sea has that tick's shrimp, food and bellies, and the calls that were sinking then.
  claim @noons.size == (@soundings.size - 1) / 240 + 1
  claim every day, noon in @noons { @soundings[240 * day].shows(noon) }
  claim every day, noon in @noons {
    every layer in 0..layer_count {
      made_at = 240 * day - layer
      noon.signal.heard_at(layer) == if made_at < 0 { :sink } else { @soundings[made_at].call }
    }
  }

pub fn Month.new(seed: Seed) -> Month {
  claim result.seed == seed
    and result.tick() == 0
    and result.sea.swarm.counts.sum() == 1_000_000_000

  start = Sea()
  soundings: List<Sounding> = [sound(start, sea.Events())]
  Month {
    seed,
    sky: Sky.from_seed(seed),
    patches: patches.from_seed(seed),
    sea: start,
    soundings,
    noons: [start],
  }
}

pub fn Month.tick(self) -> Int { @soundings.size - 1 }

pub fn Month.alive(self) -> Int {
  claim result + @sea.hunted + @sea.starved == 1_000_000_000

  @sea.swarm.population()
}

pub fn Month.has_scattered(self) -> Bool { @alive() < smallest_swarm }

pub fn Month.is_over(self) -> Bool {
  claim never panics
  claim result == (@soundings.size > 28 * 240 or @sea.swarm.counts.sum() < 10_000_000)

  @tick() >= month_ticks or @has_scattered()
}

// Before the month began, the swarm was resting just as it is at tick 0.
pub fn Month.at(self, tick: Int) -> read Sounding { @soundings[max(tick, 0)] }

// A layer hears what was called as many ticks before as it is layers down.
pub fn Month.heard_at(self, tick: Int, layer: Int) -> Call {
  claim if tick == @tick() and 0 <= layer < layer_count { result == @sea.signal.heard_at(layer) }

  if tick < layer { :sink } else { @soundings[tick - layer].call }
}

pub fn Month.advance(edit self, call: Call) {
  claim never panics
  claim terminates

  // A month lasts 28 days, unless the swarm falls below ten million first.
  spec tick = (old @soundings).size
  spec was_over = tick > 28 * 240 or old @sea.swarm.counts.sum() < 10_000_000
  claim if was_over { identical(self, old self) }

  // Until then, the sea moves on by one tick, under that tick's own light and bloom.
  claim if not was_over {
    (old @sea).advanced(call, @sky.light_at(tick), patches.bloom_at(@patches, tick))
        is some((moved, events))
      and @sea == moved
      and @soundings.size == tick + 1
      and @soundings[tick].call == call
      and @soundings[tick].caught == events.caught
      and @soundings[tick].eaten == events.eaten.sum()
  }

  // The past and the weather are never rewritten.
  claim @soundings[..tick] == old @soundings
  claim identical(@sky, old @sky) and @patches == old @patches and @seed == old @seed

  if @is_over() { return }
  next = @tick() + 1
  events = @sea.advance(call, @sky.light_at(next), patches.bloom_at(@patches, next))
  @soundings.push(sound(@sea, events))
  if next % ticks_per_day == 0 { @noons.push(@sea) }
}

// A claim can't make a call that edits, so it names a month's next tick by this.
pub spec fn Month.advanced(self, call: Call) -> Month {
  var moved = copy self
  moved.advance(call)
  moved
}

// Forgets all that has happened since a night's opening noon.
pub fn Month.rewind(edit self, night: Night) {
  require noon_before(night) <= @tick()

  // That restores the whole sea too, by `soundings_settle_the_sea`.
  claim @soundings == (old @soundings)[..240 * (night - 1) + 1]
  claim identical(@sky, old @sky) and @patches == old @patches and @seed == old @seed

  @sea = @noons[night - 1]
  @noons.truncate(night)
  @soundings.truncate(noon_before(night) + 1)
}

// The sea has no part that the soundings leave out, even the calls that are still sinking.
pub proof fn soundings_settle_the_sea(first: Month, second: Month) {
  require first.soundings == second.soundings
  claim first.sea == second.sea
}

// The sea after some more calls, each made as `advance` would make it.
spec fn Month.sea_after(self, calls: [Call]) -> Sea? {
  require calls.size <= month_ticks

  last = calls.last() else return @sea
  tick = @soundings.size - 1 + calls.size
  before = try @sea_after(calls[..calls.size - 1])
  (moved, _) = try before.advanced(last, @sky.light_at(tick), patches.bloom_at(@patches, tick))
  moved
}

// The soundings that would follow if these calls were made, one in each tick.
pub fn Month.forecast(self, calls: [Call]) -> List<Sounding> {
  require calls.size <= month_ticks
  claim result.size == calls.size
  claim every ahead, sounding in result {
    @sea_after(calls[..ahead + 1]) is some(then) and sounding.shows(then)
  }

  // The advice adds up the catches, so they have to be all that the hunters would take.
  claim every ahead, sounding in result {
    before = if ahead == 0 { @sea.hunted } else { result[ahead - 1].hunted }
    sounding.hunted == before + sounding.caught.sum()
  }

  var future = copy @sea, soundings = List<Sounding>()
  for ahead, call in calls {
    invariant @sea_after(calls[..ahead]) == future and soundings.size == ahead
    invariant every i, sounding in soundings {
      @sea_after(calls[..i + 1]) is some(then) and sounding.shows(then)
    }

    tick = @tick() + 1 + ahead
    events = future.advance(call, @sky.light_at(tick), patches.bloom_at(@patches, tick))
    soundings.push(sound(future, events))
  }

  soundings
}

spec fn has_grown(before: [Int], after: [Int], bloom: [patches.Bloom]) -> Bool {
  before.size == layer_count
    and after.size == layer_count
    and bloom.size == layer_count
    and every layer in 0..layer_count {
      after[layer] == food.grown(before[layer], layer, bloom[layer])
    }
}

// The food in each layer for some ticks to come, if none of it is eaten.
pub fn Month.food_outlook(self, ticks: Int) -> List<List<Int>> {
  require ticks <= month_ticks
  claim result.size == max(ticks, 0)
  claim every ahead, amounts in result {
    before = if ahead == 0 { @sea.food.amounts } else { result[ahead - 1] }
    has_grown(before, amounts, patches.bloom_at(@patches, @soundings.size + ahead))
  }

  var uneaten = copy @sea.food, outlook = List<List<Int>>()
  for ahead in 0..ticks {
    invariant outlook.size == ahead
    invariant uneaten.amounts == if ahead == 0 { @sea.food.amounts } else { outlook[ahead - 1] }

    uneaten.regrow(patches.bloom_at(@patches, @tick() + 1 + ahead))
    outlook.push(uneaten.amounts)
  }

  outlook
}

fn sound(now: Sea, events: sea.Events) -> Sounding {
  claim result.shows(now) and result.caught == events.caught and result.eaten == events.eaten.sum()

  Sounding {
    call: now.signal.heard_at(0),
    counts: now.swarm.counts,
    caught: events.caught,
    food: now.food.amounts,
    eaten: events.eaten.sum(),
    belly: now.belly,
    alive: now.swarm.population(),
    hunted: now.hunted,
    starved: now.starved,
  }
}
