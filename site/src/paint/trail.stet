// Paints the glowing record of where the swarm has been.
import browser
import ../month { Month }
import ../plot { Plot }
import ../swarm { billion }
import ../threads { thread_count }
import ./brush { Color, Pen }

// Light adds up here, so these are deeper than the colors that they make together.
const thread_color = Color { red: 190, green: 205, blue: 200 }
const called_glow = Color { red: 255, green: 140, blue: 24 }
const resting_glow = Color { red: 16, green: 140, blue: 255 }

// Nothing else in the sea is pink.
const earlier_color = Color { red: 244, green: 150, blue: 225, opacity: 0.5 }

// `step` is how many ticks lie between the samples.
pub fn paint(pen: Pen, plot: Plot, month: Month, step: Int) {
  ticks = plot.ticks(step).filter(tick => tick <= month.tick())
  pen.save()
  pen.global_composite_operation = :lighter
  brush.wash(pen, plot, ticks, (i, layer) => glow(month, ticks[i], layer))

  // Threads are the slowest thing to paint, and look as smooth with fewer points.
  paint_threads(pen, plot, month, plot.ticks(max(step, 3)).filter(tick => tick <= month.tick()))
  pen.restore()
}

// A blurred copy gives a thin trail a halo. It's too slow to paint in every frame.
pub fn paint_halo(pen: Pen, plot: Plot, month: Month, step: Int) {
  ticks = plot.ticks(step).filter(tick => tick <= month.tick())
  pen.save()
  pen.global_composite_operation = :lighter
  pen.filter = "blur({plot.sea_height() / 9.0}px)"
  brush.wash(pen, plot, ticks, (i, layer) => glow(month, ticks[i], layer))
  pen.restore()
}

// An unbroken line follows the middle of an earlier try's swarm, from its first tick to its last.
pub fn paint_middle(pen: Pen, plot: Plot, earlier: Month) {
  pen.begin_path()
  for tick in plot.ticks(1).filter(tick => 0 <= tick <= earlier.tick()) {
    meters = threads.depths(earlier.at(tick).counts, 1).first() else break
    pen.line_to(plot.x(F64(tick)), plot.y(meters))
  }

  brush.stroke(pen, earlier_color, 1.5)
}

// The swarm glows gold where it has heard the call, and blue where it hasn't.
fn glow(month: Month, tick: Int, layer: Int) -> Color {
  share = F64(month.at(tick).counts[layer]) / F64(billion)
  color = if month.heard_at(tick, layer) == :rise { called_glow } else { resting_glow }
  color.at(min(1.3 * share.sqrt(), 0.6))
}

fn paint_threads(pen: Pen, plot: Plot, month: Month, ticks: [Int]) {
  depths = ticks.map(tick => threads.depths(month.at(tick).counts, thread_count))

  // Threads crowd together on a short chart, where each has to be fainter.
  color = thread_color.at(min(plot.sea_height() / 1500.0, 0.3))
  for thread in 0..thread_count {
    pen.begin_path()
    for i, tick in ticks {
      if not threads.is_alight(thread, month.at(tick).alive) { break }
      pen.line_to(plot.x(F64(tick)), plot.y(depths[i][thread] + sway(thread, tick)))
    }

    brush.stroke(pen, color, 0.6)
  }
}

// Each thread wanders by a couple of meters, so that a resting swarm doesn't look ruled.
fn sway(thread: Int, tick: Int) -> F64 {
  2.0 * (F64(tick) * (0.08 + 0.013 * F64(thread % 7)) + 2.4 * F64(thread)).sin()
}
