// A depth chart's place on a canvas. Time runs to the right, and depth runs down from the surface.
import random
import ./water { layer_meters, sea_meters }

pub data Plot {
  first_tick: F64,
  ticks_wide: F64,
  left: F64 = 0.0,
  width: F64,
  top: F64 = 0.0,
  surface: F64,
  bottom: F64,
}

pub fn Plot.x(self, tick: F64) -> F64 { @left + (tick - @first_tick) * @tick_width() }

pub fn Plot.y(self, meters: F64) -> F64 { @surface + meters / F64(sea_meters) * @sea_height() }

pub fn Plot.layer_y(self, layer: Int) -> F64 { @y((F64(layer) + 0.5) * F64(layer_meters)) }

pub fn Plot.tick_width(self) -> F64 { @width / @ticks_wide }

pub fn Plot.sea_height(self) -> F64 { @bottom - @surface }

// The multiples of `step` that span the plot. They stay the same as it scrolls, so nothing
// shimmers.
pub fn Plot.ticks(self, step: Int) -> List<Int> {
  first = (@first_tick / F64(step)).floor().to_int_clamped()
  last = ((@first_tick + @ticks_wide) / F64(step)).ceil().to_int_clamped()
  List.filled_by(last - first + 1, i => (first + i) * step)
}

// A number from 0 up to 1 that looks random, and is always the same for the same pair. Scenery is
// placed with it, so that none has to be stored.
pub fn scatter(a: Int, b: Int) -> F64 { scattered[(a + 613 * b) & (scattered_count - 1)] }

const scattered_count = 8192
const scattered = random_fractions()

fn random_fractions() -> List<F64> {
  var rng = random.new(0)
  List.filled_by(scattered_count, _ => F64(rng.below(1000)) / 1000.0)
}

test "a plot maps ticks and meters to pixels" {
  plot = Plot {
    first_tick: -5.0,
    ticks_wide: 20.0,
    left: 10.0,
    width: 100.0,
    surface: 50.0,
    bottom: 650.0,
  }

  expect plot.x(0.0) == 35.0 and plot.y(150.0) == 350.0 and plot.layer_y(0) == 60.0
  expect plot.ticks(10) == [-10, 0, 10, 20]
}
