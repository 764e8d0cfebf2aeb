// Paints the food: what there was at each tick so far, and what there will be if none is eaten.
import browser
import ../month { Month }
import ../plot { Plot, scatter }
import ../swarm { billion }
import ../water { layer_count, layer_meters }
import ./brush { Pen }

// This much food in a layer is drawn at full strength.
const plenty = F64(9 * billion)

pub fn paint(pen: Pen, plot: Plot, month: Month) {
  ticks = plot.ticks(1)
  now = month.tick()
  outlook = month.food_outlook(ticks[ticks.size - 1] - now)
  amounts =
    ticks.map(tick => if tick > now { outlook[tick - now - 1] } else { month.at(tick).food })

  brush.wash(pen, plot, ticks, (i, layer) => haze(amounts[i][layer]))
  pen.begin_path()
  for i, tick in ticks {
    for layer in 0..layer_count {
      add_mote(pen, plot, tick, layer, F64(amounts[i][layer]) / plenty)
    }
  }

  brush.fill(pen, brush.plankton.at(0.8))
}

// On a small chart, the food that there has been is only a haze.
pub fn paint_past(pen: Pen, plot: Plot, month: Month, step: Int) {
  ticks = plot.ticks(step).filter(tick => tick <= month.tick())
  brush.wash(pen, plot, ticks, (i, layer) => haze(month.at(ticks[i]).food[layer]))
}

fn haze(amount: Int) -> brush.Color { brush.plankton.at(0.32 * F64(amount) / plenty) }

// The richer a spot is, the likelier it is to have a mote, so motes vanish as food is eaten.
fn add_mote(pen: Pen, plot: Plot, tick: Int, layer: Int, richness: F64) {
  if richness < 0.03 or scatter(tick, layer) > 0.7 * richness { return }
  x = plot.x(F64(tick) + scatter(tick, layer + 100))
  y = plot.y((F64(layer) + scatter(tick, layer + 200)) * F64(layer_meters))
  brush.add_dot(pen, x, y, 0.5 + 1.1 * scatter(tick, layer + 300).powi(3))
}
