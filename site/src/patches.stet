// Patches of plankton bloom for a few hours, each at its own depth.
import random
import ./calendar { Tick, midnight_of, night_count }
import ./water { Layer }

pub const bloom_ticks = 40

// A patch grows fastest in its own layer, and reaches two layers above and below that.
const edge_growth = 90_000_000
pub const fastest_bloom = 3 * edge_growth

// Mouthfuls that a layer gains in a tick.
pub type Bloom = Int where 0 <= it <= fastest_bloom

pub data Patch { start: Tick, layer: Layer }

// Every night has a patch, and some have one in the evening and another toward morning. The first
// night's is in the easiest place.
pub fn from_seed(seed: Int) -> List<Patch> {
  var rng = random.stream(seed, 1)
  var found: List<Patch> = [Patch { start: midnight_of(1) - 40, layer: 2 }]
  for night in 2..=night_count {
    midnight = midnight_of(night)
    if rng.chance(0.4) {
      found.push(Patch { start: midnight - rng.between(70, 90), layer: rng.between(5, 14) })
      found.push(Patch { start: midnight - rng.between(0, 20), layer: rng.between(2, 10) })
    } else {
      found.push(Patch { start: midnight - rng.between(10, 70), layer: rng.between(2, 12) })
    }
  }

  found
}

pub fn bloom_at(patches: [Patch], tick: Tick) -> List<Bloom> {
  claim result.size == water.layer_count

  // Food blooms only within two layers of a patch, during its four hours, and then it does.
  claim every layer in 0..water.layer_count {
    result[layer] == 0
      or any it in patches { 0 <= tick - it.start < 40 and -2 <= layer - it.layer <= 2 }
  }

  claim if patches.first_where(it => 0 <= tick - it.start < 40) is some(it) {
    result[it.layer] == fastest_bloom
  }

  patch = patches.first_where(it => 0 <= tick - it.start < bloom_ticks)
  List.filled_by(water.layer_count, layer => if patch is some(it) { it.growth(layer) } else { 0 })
}

fn Patch.growth(self, layer: Layer) -> Bloom { edge_growth * max(3 - (layer - @layer).abs(), 0) }

test "a patch blooms around its layer, for four hours" {
  patches = [Patch { start: 100, layer: 5 }]
  expect bloom_at(patches, 100)[2..9].map(it => it / 90_000_000) == [0, 1, 2, 3, 2, 1, 0]
  expect bloom_at(patches, 139) == bloom_at(patches, 100)
  expect bloom_at(patches, 99).all(it => it == 0) and bloom_at(patches, 140).all(it => it == 0)
}

test "each patch has finished blooming before the next begins" (seed: u16) {
  patches = from_seed(seed)
  for i in 1..patches.size {
    expect patches[i].start >= patches[i - 1].start + bloom_ticks
  }
}

// bloom_at looks at only one patch, so it would lose the second of two that overlapped.
test "in every sea, each night has a patch or two, and each blooms in full" {
  for seed in 1..=9999 {
    patches = from_seed(seed)
    var per_night = [0; 28]
    for i, patch in patches {
      per_night[patch.start / 240] += 1
      expect i == 0 or patch.start >= patches[i - 1].start + 40
    }

    expect per_night.all(count => count is 1 | 2)
  }
}
