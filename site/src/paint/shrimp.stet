// Paints the swarm as it is now, and the call on its way down.
import browser
import math { pi, tau }
import ../month { Month, Sounding }
import ../plot { Plot, scatter }
import ../signal { Call, Signal }
import ../threads { thread_count }
import ../water { layer_count, layer_meters }
import ./brush { Color, Pen, called, pale, resting }

const specks_per_thread = 16
const white = Color { red: 255, green: 255, blue: 255 }

// Each speck is drawn between its depth in the latest sounding and its depth in the next.
pub fn paint(pen: Pen, plot: Plot, month: Month, next: Sounding, now: F64) {
  speck_count = thread_count * specks_per_thread
  from = threads.depths(month.sea.swarm.counts, speck_count)
  to = threads.depths(next.counts, speck_count)
  alive = month.alive()

  pen.save()
  pen.global_composite_operation = :lighter
  pen.line_cap = :round
  for call in Call.all {
    pen.begin_path()
    for speck in 0..min(from.size, to.size) {
      layer = (from[speck] / F64(layer_meters)).to_int_clamped(0, water.deepest_layer)
      if month.sea.signal.heard_at(layer) != call or not threads.is_alight(speck, alive) {
        continue
      }

      meters = from[speck] + (to[speck] - from[speck]) * now.floor_mod(1.0)
      add_speck(pen, plot.x(now + drift(speck, speck_count, now)), plot.y(meters), speck, call, now)
    }

    color = if call == :rise { called } else { resting }
    brush.stroke(pen, color.toward(white, 0.3).at(0.85), 1.2)
  }

  pen.restore()
}

// How many ticks ahead or behind a speck swims. Those near the middle roam widest, so the swarm is
// round.
fn drift(speck: Int, speck_count: Int, now: F64) -> F64 {
  roundness = (pi * (F64(speck) + 0.5) / F64(speck_count)).sin().pow(0.4)
  orbit = now * (0.02 + 0.05 * scatter(speck, 3)) + tau * scatter(speck, 4)
  17.0 * roundness * scatter(speck, 5).sqrt() * orbit.sin()
}

fn add_speck(pen: Pen, x: F64, y: F64, speck: Int, call: Call, now: F64) {
  kick = (now * 0.4 + tau * scatter(speck, 6)).sin()
  size = 0.5 + 2.2 * scatter(speck, 7).powi(4)
  slope = (if call == :rise { -0.9 } else { 0.6 }) + 0.4 * kick
  pen.move_to(x - size, y + kick - slope * size)
  pen.line_to(x + size, y + kick + slope * size)
}

// A buoy rings the call, and a ripple marks each layer that it has reached.
pub fn paint_call(pen: Pen, plot: Plot, signal: Signal, call: Call, now: F64) {
  x = plot.x(now)
  for layer in 0..layer_count {
    y = plot.layer_y(layer)
    if signal.heard_at(layer) == :sink {
      brush.dot(pen, x, y, 1.2, pale.at(0.35))
      continue
    }

    brush.dot(pen, x, y, 2.4, called)
    pen.begin_path()
    pen.ellipse(x, y - 4.0, 14.0 + 2.0 * F64(layer), 11, 0, 0.15 * pi, 0.85 * pi)
    brush.stroke(pen, called.at(0.55 + 0.3 * (0.6 * (F64(layer) - now)).sin()), 1.6)
  }

  paint_buoy(pen, x, plot.surface, call, now)
}

fn paint_buoy(pen: Pen, x: F64, y: F64, call: Call, now: F64) {
  is_ringing = call == :rise
  pen.save()
  pen.translate(x, y)
  pen.rotate(if is_ringing { 0.2 * (now * 0.5).sin() } else { 0.05 * (now * 0.1).sin() })
  if is_ringing { brush.halo(pen, 0.0, -16.0, 48.0, called.at(0.8)) }

  // The float and its frame.
  pen.begin_path()
  pen.round_rect(-15, -4, 30, 9, 4)
  brush.fill(pen, brush.abyss)
  pen.move_to(-11, -4)
  pen.bezier_curve_to(-11, -38, 11, -38, 11, -4)
  brush.stroke(pen, pale, 1.5)

  // The bell.
  pen.begin_path()
  pen.move_to(-7, -11)
  pen.bezier_curve_to(-3, -15, -6, -24, 0, -24)
  pen.bezier_curve_to(6, -24, 3, -15, 7, -11)
  brush.add_dot(pen, 0.0, -10.0, 2.0)
  brush.fill(pen, if is_ringing { called } else { pale })
  pen.restore()
}

// A dotted line shows where the middle of the swarm will go if the player changes nothing.
pub fn paint_course(pen: Pen, plot: Plot, now: F64, forecast: [Sounding]) {
  for ahead in 18..forecast.size by 3 {
    meters = threads.depths(forecast[ahead].counts, 1).first() else return
    color = if forecast[ahead].call == :rise { called } else { resting }
    fade = 1.2 - F64(ahead) / F64(forecast.size)
    brush.dot(pen, plot.x(now + F64(1 + ahead)), plot.y(meters), 1.8, color.at(fade))
  }
}
