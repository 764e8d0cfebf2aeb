// Paints the hunters, and what they've caught.
import browser
import math { tau }
import ../light
import ../month { Month }
import ../plot { Plot, scatter }
import ../sky { Sky }
import ../water { layer_count, layer_meters }
import ./brush { Pen, abyss, blood, pale }

// A layer that loses this many shrimp in a tick is as red as it gets.
const slaughter = 250_000.0

// A fish reaches about this many ticks to each side of its middle.
const half_length = 6.0

// Fish are scattered through the whole sea, and shown only where they can see.
pub fn paint(pen: Pen, plot: Plot, weather: Sky, now: F64) {
  for home in plot.ticks(4) {
    beat = 0.025 * now + tau * scatter(home, 11)
    tick = F64(home) + 6.0 * beat.sin()
    meters = 10.0 + 190.0 * scatter(home, 12).pow(1.4)
    sight = min(sight_at(weather, tick - half_length), sight_at(weather, tick + half_length))
    opacity = min((sight - meters - 6.0) / 14.0, 0.8)
    if opacity <= 0.0 { continue }

    size = plot.tick_width() * (0.22 + 0.2 * scatter(home, 13))
    pen.save()
    pen.translate(plot.x(tick), plot.y(meters))
    pen.scale(size * (4.0 * beat.cos()).clamp(-1.0, 1.0), size)
    paint_one(pen, opacity, (0.3 * now + F64(home)).sin())
    pen.restore()
  }
}

fn sight_at(weather: Sky, tick: F64) -> F64 {
  light.sight_meters(weather.light_at(tick.round().to_int_clamped()))
}

fn paint_one(pen: Pen, opacity: F64, tail_flick: F64) {
  pen.begin_path()
  pen.move_to(16, 0)
  pen.quadratic_curve_to(7, -9, -10, -1)
  pen.line_to(-17.0 + tail_flick, -6)
  pen.line_to(-14, 0)
  pen.line_to(-17.0 + tail_flick, 6)
  pen.line_to(-10, 1)
  pen.quadratic_curve_to(7, 8, 16, 0)
  pen.move_to(5, -4)
  pen.line_to(-2, -9)
  pen.line_to(-2, -3)
  brush.fill(pen, abyss.at(opacity))
  brush.dot(pen, 10.5, -1.0, 1.2, pale.at(opacity))
}

// `step` is how many ticks lie between the samples.
pub fn paint_catch(pen: Pen, plot: Plot, month: Month, step: Int) {
  ticks = plot.ticks(step).filter(tick => 0 <= tick <= month.tick())
  brush.wash(pen, plot, ticks, (i, layer) => blood.at(0.9 * severity(month, ticks[i], layer)))
}

// Sparks fly from where shrimp have just been caught.
pub fn paint_sparks(pen: Pen, plot: Plot, month: Month, now: F64) {
  lifetime = 16
  for tick in max(month.tick() - lifetime, 0)..=month.tick() {
    age = (now - F64(tick)) / F64(lifetime)
    pen.begin_path()
    for layer in 0..layer_count {
      if scatter(tick, layer) >= 2.0 * severity(month, tick, layer) { continue }
      (angle, distance) = (tau * scatter(tick, layer + 100), 20.0 + 70.0 * age)
      (x, y) = (plot.x(now), plot.layer_y(layer))
      brush.add_dot(pen, x + distance * angle.cos(), y + 0.3 * distance * angle.sin(), 2.0)
    }

    brush.fill(pen, blood.at(1.0 - age))
  }
}

fn severity(month: Month, tick: Int, layer: Int) -> F64 {
  min(F64(month.soundings[tick].caught[layer]) / slaughter, 1.0).sqrt()
}
