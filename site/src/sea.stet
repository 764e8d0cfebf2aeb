// One tick of the whole game. The claims here are the rules of the brief, from end to end.
import ./food { Food }
import ./hunger { Belly }
import ./hunters
import ./light { Light, is_bright }
import ./patches { Bloom }
import ./signal { Call, Signal }
import ./swarm { Swarm, billion }
import ./water { layer_count }

pub type Sea {
  pub readonly signal: Signal,
  pub readonly swarm: Swarm,
  pub readonly food: Food,
  pub readonly belly: Belly,
  pub readonly hunted: Int,
  pub readonly starved: Int,
}
  // Every one of the billion is accounted for.
  claim @swarm.counts.sum() + @hunted + @starved == billion
  claim @hunted >= 0 and @starved >= 0

// What happened in each layer during a tick: shrimp that were caught, and mouthfuls that were
// eaten.
pub data Events { caught: List<Int>, eaten: List<Int> }

pub fn Sea.new() -> Sea {
  belly = hunger.full_belly / 2
  Sea { signal: Signal(), swarm: Swarm(), food: Food(), belly, hunted: 0, starved: 0 }
}

pub fn Sea.advance(edit self, call: Call, surface_light: Light, bloom: [Bloom]) -> Events {
  require bloom.size == layer_count
  claim result.caught.size == layer_count and result.eaten.size == layer_count

  // All that hunters take comes from layers that are bright enough to see in.
  claim @hunted == old @hunted + result.caught.sum()
  claim every layer in 0..layer_count {
    is_bright(surface_light, layer) or result.caught[layer] == 0
  }

  // A swarm that's fed and in the dark loses nobody, however it moves, and no swarm ever grows.
  claim if @belly >= hunger.starving_below { @starved == old @starved }
  claim if @belly >= hunger.starving_below and not is_bright(surface_light, 0) {
    @swarm.counts.sum() == old @swarm.counts.sum()
  }

  claim @swarm.counts.sum() <= old @swarm.counts.sum()

  // What's eaten is gone from its layer, and only growth puts any back.
  claim every layer in 0..layer_count {
    @food.amounts[layer] + result.eaten[layer]
      <= old @food.amounts[layer] + food.regrowth(layer) + bloom[layer]
  }

  claim every layer in 0..layer_count {
    @food.amounts[layer] + result.eaten[layer]
      == food.grown(old @food.amounts[layer], layer, bloom[layer])
  }

  // No pasture loses food that nobody ate, or grows past full without a bloom.
  claim every layer in 0..layer_count {
    min(old @food.amounts[layer], food.pasture(layer))
      <= @food.amounts[layer] + result.eaten[layer] - bloom[layer]
      <= max(old @food.amounts[layer], food.pasture(layer))
  }

  @signal.relay(call)
  @swarm.swim(@signal)

  caught = hunters.hunt(edit @swarm, surface_light)
  @hunted += caught.sum()

  @food.regrow(bloom)
  eaten = @food.graze(@swarm)
  @belly = hunger.digest(@belly, eaten.sum(), @swarm.population())

  starving = @swarm.counts.map(count => hunger.starved_of(count, @belly))
  @swarm.lose(starving)
  @starved += starving.sum()

  Events { caught, eaten }
}
