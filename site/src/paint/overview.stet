// Paints a run of whole nights at a small scale, with each night's moon above it.
import browser
import ../calendar { midnight_of, night_count }
import ../month { Month }
import ../plot { Plot }
import ./brush { Pen, abyss, pale }
import ./depths
import ./fish
import ./heavens
import ./plankton
import ./trail

const strip_sky_height = 20.0

pub fn paint(pen: Pen, plot: Plot, month: Month, has_halo: Bool = false) {
  step = (1.0 / plot.tick_width()).ceil().to_int_clamped(2, 10)
  pen.save()
  pen.begin_path()
  pen.rect(plot.left, plot.top, plot.width, plot.bottom - plot.top)
  brush.fill(pen, abyss)
  pen.clip()
  depths.paint(pen, plot, month.sky, step, strength: 0.45)
  plankton.paint_past(pen, plot, month, step)
  if has_halo { trail.paint_halo(pen, plot, month, step) }
  trail.paint(pen, plot, month, step)
  fish.paint_catch(pen, plot, month, step)
  paint_moons(pen, plot)
  pen.restore()
}

fn paint_moons(pen: Pen, plot: Plot) {
  radius = min(0.28 * (plot.surface - plot.top), 70.0 * plot.tick_width())
  for noon in plot.ticks(calendar.ticks_per_day) {
    midnight = noon + midnight_of(1)
    heavens.paint_moon(
      pen,
      plot.x(F64(midnight)),
      (plot.top + plot.surface) / 2.0,
      radius,
      midnight,
    )
  }
}

// Paints one night's part of a strip that holds the whole month.
pub fn paint_strip_night(pen: Pen, width: F64, height: F64, month: Month, night: Int) {
  // Edges on whole pixels leave no seams.
  left = (width * F64(night - 1) / F64(night_count)).round()
  right = (width * F64(night) / F64(night_count)).round()
  plot = Plot {
    first_tick: F64(calendar.noon_before(night)),
    ticks_wide: F64(calendar.ticks_per_day),
    left,
    width: right - left,
    surface: strip_sky_height,
    bottom: height,
  }

  paint(pen, plot, month)
  if night == calendar.night_of(month.tick()) {
    pen.begin_path()
    pen.round_rect(left + 1.5, 1.5, plot.width - 3.0, height - 3.0, 4)
    brush.stroke(pen, pale.at(0.6), 1.0)
  }
}
