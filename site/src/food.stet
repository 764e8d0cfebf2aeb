// The food in each layer, counted in mouthfuls.
import ./calendar { ticks_per_day }
import ./patches { Bloom }
import ./swarm { Swarm, billion }
import ./water { Layer, layer_count }

// A layer that has been eaten bare takes this long to recover.
const regrowth_ticks = 2 * ticks_per_day

// What a patch adds doesn't last. One part in this many of it withers in each tick.
const withering = 50

// What a layer holds if it's left alone. Only the sunlit top of the sea grows anything by itself.
pub table pasture(layer: Layer) -> Int {
  0 or 3 => 4 * billion
  1 or 2 => 6 * billion
  4      => 2 * billion
  5      => billion
  else   => 0
}

pub fn regrowth(layer: Layer) -> Int { pasture(layer).ceil_div(regrowth_ticks) }

// What a layer holds after a tick's growth, before any is eaten. A grazed pasture gains a 480th of
// its full amount, stopping at full, and a fiftieth of anything beyond full withers.
pub spec fn grown(amount: Int, layer: Layer, bloom: Bloom) -> Int {
  full = pasture(layer)
  if amount <= full { return min(amount + (full + 479) / 480, full) + bloom }
  full + (amount - full) * 49 / 50 + bloom
}

pub type Food { pub readonly amounts: List<Int> }
  claim @amounts.size == layer_count
  claim every amount in @amounts { amount >= 0 }
  // However long a patch blooms, withering stops its food from piling up for ever.
  claim every layer in 0..layer_count {
    @amounts[layer] <= pasture(layer) + 50 * patches.fastest_bloom
  }

pub fn Food.new() -> Food {
  claim every layer in 0..layer_count { result.amounts[layer] == pasture(layer) }

  Food { amounts: List.filled_by(layer_count, layer => pasture(layer)) }
}

// Each shrimp takes one mouthful from its own layer, if there is one. Returns what each layer lost.
pub fn Food.graze(edit self, shrimp: Swarm) -> List<Int> {
  claim result.size == layer_count
  claim every layer in 0..layer_count {
    result[layer] == min(old @amounts[layer], shrimp.counts[layer])
  }

  claim every layer in 0..layer_count { @amounts[layer] == old @amounts[layer] - result[layer] }
  claim 0 <= result.sum() <= shrimp.counts.sum()

  eaten = List.filled_by(layer_count, layer => min(@amounts[layer], shrimp.counts[layer]))
  for layer in 0..layer_count { @amounts[layer] -= eaten[layer] }
  eaten
}

pub fn Food.regrow(edit self, bloom: [Bloom]) {
  require bloom.size == layer_count
  claim every layer in 0..layer_count {
    @amounts[layer] == grown(old @amounts[layer], layer, bloom[layer])
  }

  for layer in 0..layer_count {
    @amounts[layer] = settled(@amounts[layer], layer) + bloom[layer]
  }
}

// Moves an amount one tick closer to what the layer holds by itself.
fn settled(amount: Int, layer: Layer) -> Int {
  surplus = amount - pasture(layer)
  if surplus > 0 {
    amount - surplus.ceil_div(withering)
  } else {
    amount + min(regrowth(layer), -surplus)
  }
}
