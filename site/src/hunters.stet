// Fish hunt by sight, and the brighter the water, the more they catch.
import ./light { Light, is_bright }
import ./swarm { Count, Swarm }
import ./water { Layer, layer_count }

// Takes the hunters' catch out of the swarm, and returns how many came from each layer.
pub fn hunt(edit shrimp: Swarm, surface_light: Light) -> List<Int> {
  claim result.size == layer_count
  claim every layer in 0..layer_count {
    shrimp.counts[layer] == old shrimp.counts[layer] - result[layer] and result[layer] >= 0
  }

  claim every layer in 0..layer_count {
    (result[layer] > 0) == (is_bright(surface_light, layer) and old shrimp.counts[layer] > 0)
  }

  claim shrimp.counts.sum() == old shrimp.counts.sum() - result.sum()
  claim result.sum() >= 0

  caught =
    List.filled_by(layer_count, layer => caught_from(shrimp.counts[layer], layer, surface_light))
  shrimp.lose(caught)
  caught
}

fn caught_from(count: Count, layer: Layer, surface_light: Light) -> Int {
  claim 0 <= result <= count
  claim (result > 0) == (is_bright(surface_light, layer) and count > 0)

  if not is_bright(surface_light, layer) { return 0 }
  per_million = 1000 + 10 * light.glare(surface_light, layer)
  (count * per_million).ceil_div(1_000_000)
}

// At noon the top layer is 800 brighter than a hunter needs, and layer 20 is only just bright
// enough.
expect caught_from(1_000_000, 0, 1000) == 9000
expect caught_from(1_000_000, 20, 1000) == 1000
expect caught_from(1_000_000, 21, 1000) == 0
expect caught_from(1, 0, 1000) == 1
