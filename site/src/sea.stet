// One tick of the whole game. The claims here are SPEC.md's rules, from end to end.
import ./food { Food }
import ./hunger { Belly }
import ./hunters
import ./light { Light, is_bright }
import ./patches { Bloom }
import ./signal { Call, Signal }
import ./swarm { Swarm, billion }
import ./water { layer_count }

pub type Sea {
  pub readonly signal: Signal,
  pub readonly swarm: Swarm,
  pub readonly food: Food,
  pub readonly belly: Belly,
  pub readonly hunted: Int,
  pub readonly starved: Int,
}
  // Every one of the billion is accounted for.
  claim @swarm.counts.sum() + @hunted + @starved == billion
  claim @hunted >= 0 and @starved >= 0

// What happened in each layer during a tick: shrimp that were caught, and mouthfuls that were
// eaten.
pub type Events { pub readonly caught: List<Int>, pub readonly eaten: List<Int> }
  claim @caught.size == layer_count and @eaten.size == layer_count
  claim every mouthfuls in @eaten { 0 <= mouthfuls <= billion }

// Nothing has happened.
pub fn Events.new() -> Events {
  nothing = List.filled(layer_count, 0)
  Events { caught: nothing, eaten: nothing }
}

pub fn Sea.new() -> Sea {
  claim result.swarm.counts.sum() == billion
  claim every layer in 0..layer_count { result.signal.heard_at(layer) == :sink }

  belly = hunger.full_belly / 2
  Sea { signal: Signal(), swarm: Swarm(), food: Food(), belly, hunted: 0, starved: 0 }
}

pub fn Sea.advance(edit self, call: Call, surface_light: Light, bloom: [Bloom]) -> Events {
  require bloom.size == layer_count
  claim never panics

  // SPEC.md's first rule: the population is a whole number, and moving between depths never changes
  // it. So a swarm that's fed and in the dark loses nobody, and the dead stay dead.
  claim if @belly >= hunger.starving_below and not is_bright(surface_light, 0) {
    @swarm.counts.sum() == old @swarm.counts.sum()
  }

  claim if @belly >= hunger.starving_below { @starved == old @starved }
  claim @hunted >= old @hunted and @starved >= old @starved

  // Its second: hunters take shrimp only from depths bright enough to see in. The deep is safe even
  // at noon.
  claim every layer in 0..layer_count {
    is_bright(surface_light, layer) or result.caught[layer] == 0
  }

  claim every layer in 21..layer_count { result.caught[layer] == 0 }

  // Its third: food eaten at one depth is gone until it regrows.
  claim every layer in 0..layer_count {
    @food.amounts[layer] + result.eaten[layer]
      <= old @food.amounts[layer] + food.regrowth(layer) + bloom[layer]
  }

  // The rest say just what each step does. First the call sinks by exactly one layer.
  claim @signal.heard_at(0) == call
  claim every layer in 1..layer_count {
    @signal.heard_at(layer) == (old @signal).heard_at(layer - 1)
  }

  // The shrimp swim once, by that call. Then hunters take from every bright layer that has any.
  claim every layer in 0..layer_count {
    present = (old @swarm).after_swim(@signal, layer)
    0 <= result.caught[layer] <= present
      and (result.caught[layer] > 0) == (is_bright(surface_light, layer) and present > 0)
  }

  claim @hunted == old @hunted + result.caught.sum()

  // The food grows. Each that escapes takes one mouthful from its own layer, for as long as the
  // food there lasts, and the layer loses exactly that.
  claim every layer in 0..layer_count {
    escaped = (old @swarm).after_swim(@signal, layer) - result.caught[layer]
    result.eaten[layer] == min(escaped, food.grown(old @food.amounts[layer], layer, bloom[layer]))
  }

  claim every layer in 0..layer_count {
    @food.amounts[layer] + result.eaten[layer]
      == food.grown(old @food.amounts[layer], layer, bloom[layer])
  }

  // Those mouthfuls are shared among the shrimp that escaped.
  claim @belly == hunger.digest(old @belly, result.eaten.sum(), billion - @hunted - old @starved)

  // After that only hunger changes a layer, and it does just when bellies are under a fifth full.
  claim every layer in 0..layer_count {
    escaped = (old @swarm).after_swim(@signal, layer) - result.caught[layer]
    if 5 * @belly < hunger.full_belly and escaped > 0 {
      0 < escaped - @swarm.counts[layer] <= (escaped * 12 + 9999) / 10_000
    } else {
      @swarm.counts[layer] == escaped
    }
  }

  @signal.relay(call)
  @swarm.swim(@signal)

  caught = hunters.hunt(edit @swarm, surface_light)

  // These bounds, and those below, show that no sum overflows.
  prove every count in caught { 0 <= count <= billion }
  prove 0 <= @hunted + caught.sum() <= billion
  @hunted += caught.sum()

  @food.regrow(bloom)
  eaten = @food.graze(@swarm)
  prove every mouthfuls in eaten { 0 <= mouthfuls <= billion }
  @belly = hunger.digest(@belly, eaten.sum(), @swarm.population())

  prove every count in @swarm.counts { 0 <= count <= billion }
  starving = @swarm.counts.map(count => hunger.starved_of(count, @belly))
  prove every count in starving { 0 <= count <= billion }
  prove starving.sum() >= 0
  @swarm.lose(starving)
  prove 0 <= @starved + starving.sum() <= billion
  @starved += starving.sum()

  Events { caught, eaten }
}

// A claim can't make a call that edits, so it names a tick by this. The result is only optional
// so that a recursive spec can use it (`stet doc PROVE-MORE.grows`).
pub fn Sea.advanced(self, call: Call, surface_light: Light, bloom: [Bloom]) -> (Sea, Events)? {
  require bloom.size == layer_count
  claim never panics

  var moved = copy self
  events = moved.advance(call, surface_light, bloom)
  (moved, events)
}
