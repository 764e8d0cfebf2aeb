// How far light gets into the water. Brightness is on a logarithmic scale, as an eye feels it, so
// each meter of water takes the same amount off it.
import ./water { Layer, layer_meters }

pub const noon_light = 1000

// The brightness at the surface.
pub type Light = Int where 0 <= it <= noon_light

const dimming_per_meter = 4
const least_to_see_by = 160

// How many meters down a hunter can see.
pub fn sight_meters(light: Light) -> F64 {
  F64(max(light - least_to_see_by, 0)) / F64(dimming_per_meter)
}

// How much brighter a layer is than a hunter needs. It's measured at the layer's floor, so that a
// shrimp that's drawn in the dark is always safe.
pub fn glare(light: Light, layer: Layer) -> Int {
  light - (layer + 1) * layer_meters * dimming_per_meter - least_to_see_by
}

pub fn is_bright(light: Light, layer: Layer) -> Bool {
  // It takes 200 to light the top layer, and 40 more for each one below it.
  claim result == (light >= 200 + 40 * layer)

  glare(light, layer) >= 0
}

pub proof fn deeper_is_never_brighter(light: Light, upper: Layer, lower: Layer) {
  claim if upper <= lower and is_bright(light, lower) { is_bright(light, upper) }
}

expect is_bright(noon_light, 20) and not is_bright(noon_light, 21)
expect is_bright(200, 0) and not is_bright(199, 0)

test "the edge of the light that's drawn agrees with the layers that are hunted" {
  for light in 0..=noon_light {
    for layer in 0..water.layer_count {
      expect is_bright(light, layer) == (F64(layer * 10 + 10) <= sight_meters(light))
    }
  }
}
