// How many shrimp are in each layer, and how they swim between layers.
import ./signal { Call, Signal }
import ./water { Layer, deepest_layer, layer_count }

pub const billion = 1_000_000_000

pub type Count = Int where 0 <= it <= billion
type Percent = Int where 0 <= it <= 100

// These are percentages of a layer's shrimp in one tick.
const cruising_percent = 56
const straying_percent = 7

pub type Swarm { pub readonly counts: List<Int> }
  claim @counts.size == layer_count
  claim every count in @counts { 0 <= count <= billion }
  claim @counts.sum() <= billion

// A billion shrimp, resting near the bottom.
pub fn Swarm.new() -> Swarm {
  claim result.counts.sum() == billion

  var counts = List.filled(layer_count, 0)
  counts[deepest_layer - 3] = 100_000_000
  counts[deepest_layer - 2] = 250_000_000
  counts[deepest_layer - 1] = 350_000_000
  counts[deepest_layer] = 300_000_000
  Swarm { counts }
}

pub fn Swarm.population(self) -> Count { @counts.sum() }

// The layer that the middle shrimp is in.
pub fn Swarm.middle(self) -> Layer {
  claim never panics
  claim 2 * @counts[..result + 1].sum() >= @counts.sum()
  claim result == 0 or 2 * @counts[..result].sum() < @counts.sum()

  half = @population().ceil_div(2)
  var passed = 0
  for layer in 0..layer_count {
    passed += @counts[layer]
    if passed >= half { return layer }
  }

  deepest_layer
}

// This is the only way that the population changes.
pub fn Swarm.lose(edit self, losses: [Int]) {
  proved require losses.size == layer_count
  proved require every layer in 0..layer_count { 0 <= losses[layer] <= @counts[layer] }
  claim every layer in 0..layer_count { @counts[layer] == old @counts[layer] - losses[layer] }
  claim @counts.sum() == old @counts.sum() - losses.sum()

  for layer in 0..layer_count { @counts[layer] -= losses[layer] }
}

// How many leave a layer in a tick. The only call that counts is the one that has reached it, and
// nobody leaves the water.
spec fn Swarm.going_up(self, signal: Signal, layer: Int) -> Int {
  opaque

  if not (0 < layer <= deepest_layer) { return 0 }
  swimmers(@counts[layer], layer, signal.heard_at(layer), @middle()).0
}

spec fn Swarm.going_down(self, signal: Signal, layer: Int) -> Int {
  opaque

  if not (0 <= layer < deepest_layer) { return 0 }
  swimmers(@counts[layer], layer, signal.heard_at(layer), @middle()).1
}

// After a swim, a layer has those that stayed and those that came from the layers next to it.
pub spec fn Swarm.after_swim(self, signal: Signal, layer: Layer) -> Int {
  stayed = @counts[layer] - @going_up(signal, layer) - @going_down(signal, layer)
  stayed + @going_down(signal, layer - 1) + @going_up(signal, layer + 1)
}

// How many more shrimp there are above a layer than there were.
spec fn risen_past(layer: Layer, before: Swarm, after: Swarm) -> Int {
  after.counts[..layer].sum() - before.counts[..layer].sum()
}

// Some of each layer follow the call that has reached it, and a few stray the other way.
pub fn Swarm.swim(edit self, signal: Signal) {
  claim @counts.sum() == old @counts.sum()
  claim every layer in 0..layer_count { @counts[layer] == (old self).after_swim(signal, layer) }

  // Nobody skips a layer: those that cross a boundary come from one of the two layers beside it.
  claim every layer in 1..layer_count {
    -(old @counts[layer - 1]) <= risen_past(layer, old self, self) <= old @counts[layer]
  }

  // Nobody obeys early. Only strays rise where there's silence, or sink where there's a call.
  claim every layer in 1..layer_count {
    risen = risen_past(layer, old self, self)
    (signal.heard_at(layer) == :rise or 100 * risen <= 7 * old @counts[layer])
      and (signal.heard_at(layer - 1) == :sink or -100 * risen <= 7 * old @counts[layer - 1])
  }

  middle = @middle()
  before = copy @counts
  for layer in 0..layer_count {
    invariant @counts.sum() == before.sum()
    invariant every above in 0..layer - 1 { @counts[above] == (old self).after_swim(signal, above) }
    invariant if layer > 0 {
      @counts[layer - 1] + (old self).going_up(signal, layer)
        == (old self).after_swim(signal, layer - 1)
    }

    invariant if layer < layer_count {
      @counts[layer] == before[layer] + (old self).going_down(signal, layer - 1)
    }

    invariant every below in layer + 1..layer_count { @counts[below] == before[below] }

    (rising, sinking) = swimmers(before[layer], layer, signal.heard_at(layer), middle)
    prove (old self).going_up(signal, layer) == if layer > 0 { rising } else { 0 }
    prove (old self).going_down(signal, layer) == if layer < deepest_layer { sinking } else { 0 }
    if layer > 0 { @move(rising, layer, layer - 1) }
    if layer < deepest_layer { @move(sinking, layer, layer + 1) }

    // The layer above has now had all of its comings and goings.
    prove if layer > 0 {
      @counts[layer - 1] == (old self).after_swim(signal, layer - 1)
    }

    prove every above in 0..layer - 1 { @counts[above] == (old self).after_swim(signal, above) }
  }

  prove every layer in 1..layer_count {
    risen_past(layer, old self, self)
      == (old self).going_up(signal, layer) - (old self).going_down(signal, layer - 1)
  }
}

fn Swarm.move(edit self, count: Int, from: Layer, to: Layer) {
  require 0 <= count <= @counts[from]
  claim @counts.sum() == old @counts.sum()

  @counts[from] -= count
  @counts[to] += count
}

// How many of a layer swim up, and how many down. Followers are rounded up, so that the last shrimp
// in a layer isn't left behind.
fn swimmers(count: Count, layer: Layer, call: Call, middle: Layer) -> (Int, Int) {
  claim result.0 >= 0 and result.1 >= 0 and result.0 + result.1 <= count

  spec obedient = if call == :rise { result.0 } else { result.1 }
  spec strays = if call == :rise { result.1 } else { result.0 }
  spec room = if call == :rise { layer } else { deepest_layer - layer }
  spec is_leading = if call == :rise { layer < middle } else { layer > middle }
  claim 100 * strays <= 7 * count

  // While there's water to swim into, some obey, and in open water most do unless they're leading.
  claim if count > 0 and room >= 1 { obedient > 0 }
  claim if count > 0 and room >= 2 { obedient > strays }
  claim if room >= 4 and not is_leading { 100 * obedient >= 56 * count }

  (layers_behind, layers_left) = match call {
    :rise => (layer - middle, layer)
    :sink => (middle - layer, deepest_layer - layer)
  }

  following = (count * eagerness(layers_behind, layers_left)).ceil_div(100)

  // Stragglers never stray, or a few would wander from a resting swarm all the way into daylight.
  straying = if layers_behind > 3 {
    0
  } else {
    min(count * straying_percent / 100, count - following)
  }

  if call == :rise { (following, straying) } else { (straying, following) }
}

// Stragglers hurry and leaders dawdle, which keeps the swarm together. All of them slow down as
// they run out of water.
fn eagerness(layers_behind: Int, layers_left: Layer) -> Percent {
  min((cruising_percent + 6 * layers_behind).clamp(15, 90), 4 * layers_left * layers_left)
}
