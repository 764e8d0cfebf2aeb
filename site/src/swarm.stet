// How many shrimp are in each layer, and how they swim between layers.
import ./signal { Call, Signal }
import ./water { Layer, deepest_layer, layer_count }

pub const billion = 1_000_000_000

pub type Count = Int where 0 <= it <= billion
type Percent = Int where 0 <= it <= 100

// These are percentages of a layer's shrimp in one tick.
const cruising_percent = 56
const straying_percent = 7

pub type Swarm { pub readonly counts: List<Int> }
  claim @counts.size == layer_count
  claim every count in @counts { count >= 0 }
  claim @counts.sum() <= billion

// A billion shrimp, resting near the bottom.
pub fn Swarm.new() -> Swarm {
  claim result.counts.sum() == billion

  var counts = List.filled(layer_count, 0)
  counts[deepest_layer - 3] = 100_000_000
  counts[deepest_layer - 2] = 250_000_000
  counts[deepest_layer - 1] = 350_000_000
  counts[deepest_layer] = 300_000_000
  Swarm { counts }
}

pub fn Swarm.population(self) -> Count { @counts.sum() }

// The layer that the middle shrimp is in.
pub fn Swarm.middle(self) -> Layer {
  half = @population().ceil_div(2)
  var passed = 0
  for layer in 0..layer_count {
    passed += @counts[layer]
    if passed >= half { return layer }
  }

  deepest_layer
}

// This is the only way that the population changes.
pub fn Swarm.lose(edit self, losses: [Int]) {
  proved require losses.size == layer_count
  proved require every layer in 0..layer_count { 0 <= losses[layer] <= @counts[layer] }
  claim every layer in 0..layer_count { @counts[layer] == old @counts[layer] - losses[layer] }
  claim @counts.sum() == old @counts.sum() - losses.sum()

  for layer in 0..layer_count { @counts[layer] -= losses[layer] }
}

// Some of each layer follow the call that has reached it, and a few stray the other way.
pub fn Swarm.swim(edit self, signal: Signal) {
  claim @counts.sum() == old @counts.sum()

  middle = @middle()
  before = copy @counts
  for layer in 0..layer_count {
    invariant @counts.sum() == before.sum()

    (rising, sinking) = swimmers(before[layer], layer, signal.heard_at(layer), middle)
    if layer > 0 { @move(rising, layer, layer - 1) }
    if layer < deepest_layer { @move(sinking, layer, layer + 1) }
  }
}

fn Swarm.move(edit self, count: Int, from: Layer, to: Layer) {
  require 0 <= count <= @counts[from]
  claim @counts.sum() == old @counts.sum()

  @counts[from] -= count
  @counts[to] += count
}

// How many of a layer swim up, and how many down. Followers are rounded up, so that the last shrimp
// in a layer isn't left behind.
fn swimmers(count: Count, layer: Layer, call: Call, middle: Layer) -> (Int, Int) {
  claim result.0 >= 0 and result.1 >= 0 and result.0 + result.1 <= count

  (layers_behind, layers_left) = match call {
    :rise => (layer - middle, layer)
    :sink => (middle - layer, deepest_layer - layer)
  }

  following = (count * eagerness(layers_behind, layers_left)).ceil_div(100)

  // Stragglers never stray, or a few would wander from a resting swarm all the way into daylight.
  straying = if layers_behind > 3 {
    0
  } else {
    min(count * straying_percent / 100, count - following)
  }

  if call == :rise { (following, straying) } else { (straying, following) }
}

// Stragglers hurry and leaders dawdle, which keeps the swarm together. All of them slow down as
// they run out of water.
fn eagerness(layers_behind: Int, layers_left: Layer) -> Percent {
  min((cruising_percent + 6 * layers_behind).clamp(15, 90), 4 * layers_left * layers_left)
}
