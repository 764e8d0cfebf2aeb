// Paints the sky. The sun, the moon and each cloud stand over the hours that they light or shade.
import browser
import math { pi, tau }
import ../calendar { ticks_per_day }
import ../plot { Plot, scatter }
import ../sky { Cloud, Sky }
import ./brush { Color, Pen, pale }

const night_sky = Color { red: 7, green: 12, blue: 34 }
const dusk_sky = Color { red: 226, green: 128, blue: 104 }
const day_sky = Color { red: 92, green: 164, blue: 214 }
const sunshine = Color { red: 255, green: 240, blue: 190 }
const eclipsed_moon = Color { red: 176, green: 72, blue: 48 }
const night_cloud = Color { red: 62, green: 72, blue: 104 }

pub fn paint(pen: Pen, plot: Plot, weather: Sky) {
  paint_air(pen, plot)
  paint_stars(pen, plot)
  height = plot.surface - plot.top
  (y, radius) = (plot.top + 0.5 * height, 0.16 * height)
  noons = plot.ticks(ticks_per_day)
  for peak in sky.moon_peaks(noons[0], noons[noons.size - 1]) {
    paint_moon_at_its_peak(pen, plot, peak, y, radius)
  }

  for noon in noons {
    brush.halo(pen, plot.x(F64(noon)), y, 3.2 * radius, sunshine.at(0.8))
    brush.dot(pen, plot.x(F64(noon)), y, radius, sunshine)
  }

  for cloud in weather.clouds { paint_cloud(pen, plot, cloud) }
}

fn paint_air(pen: Pen, plot: Plot) {
  ticks = plot.ticks(5)
  last = ticks.size - 1
  air = pen.create_linear_gradient(plot.x(F64(ticks[0])), 0, plot.x(F64(ticks[last])), 0)
  for i, tick in ticks {
    sun = sky.sun_height(tick)
    color = if sun > 0.0 {
      dusk_sky.toward(day_sky, sun * 2.0)
    } else {
      dusk_sky.toward(night_sky, (-sun * 2.2).sqrt())
    }

    air.add_color_stop(F64(i) / F64(last), color.css())
  }

  pen.fill_style = air
  pen.fill_rect(plot.left, plot.top, plot.width, plot.surface - plot.top)

  // The color gathers at the horizon, and fades into the page above.
  zenith = pen.create_linear_gradient(0, plot.top, 0, plot.surface)
  zenith.add_color_stop(0, brush.abyss.css())
  zenith.add_color_stop(0.55, night_sky.at(0.62).css())
  zenith.add_color_stop(1, night_sky.at(0.05).css())
  pen.fill_style = zenith
  pen.fill_rect(plot.left, plot.top, plot.width, plot.surface - plot.top)
}

fn paint_stars(pen: Pen, plot: Plot) {
  pen.begin_path()
  for tick in plot.ticks(2) {
    if sky.sun_height(tick) > -0.3 { continue }
    y = plot.top + 0.92 * scatter(tick, 1) * (plot.surface - plot.top)
    brush.add_dot(pen, plot.x(F64(tick)), y, 0.3 + 0.8 * scatter(tick, 2).powi(3))
  }

  brush.fill(pen, pale.at(0.8))
}

fn paint_moon_at_its_peak(pen: Pen, plot: Plot, tick: Int, y: F64, radius: F64) {
  age = sky.moon_age(tick)
  is_lost_in_the_sun = age < 0.1 or age > 0.9
  if is_lost_in_the_sun { return }
  brush.halo(pen, plot.x(F64(tick)), y, 3.2 * radius, pale.at(sky.moonlight(tick) / 1500.0))
  paint_moon(pen, plot.x(F64(tick)), y, radius, tick)
}

// The lit part lies between half of the moon's rim and half of an ellipse.
pub fn paint_moon(pen: Pen, x: F64, y: F64, radius: F64, tick: Int) {
  age = sky.moon_age(tick)
  bulge = (tau * age).cos()
  is_waning = age > 0.5
  brush.dot(pen, x, y, radius, night_cloud.at(0.55))
  pen.begin_path()
  pen.arc(x, y, radius, -pi / 2.0, pi / 2.0, counterclockwise: is_waning)
  pen.ellipse(
    x,
    y,
    radius * bulge.abs(),
    radius,
    0,
    pi / 2.0,
    -pi / 2.0,
    counterclockwise: (bulge > 0.0) != is_waning,
  )
  brush.fill(pen, pale.toward(eclipsed_moon, sky.eclipse(tick)))
}

fn paint_cloud(pen: Pen, plot: Plot, cloud: Cloud) {
  (middle, reach) = (plot.x(F64(cloud.middle)), 0.85 * F64(cloud.half_ticks) * plot.tick_width())
  if middle + 2.0 * reach < plot.left or middle - 2.0 * reach > plot.left + plot.width { return }
  height = plot.surface - plot.top
  base = plot.top + 0.78 * height
  pen.begin_path()
  for puff in -4..=4 {
    across = F64(puff) / 5.0
    tall = height * cloud.thickness * (1.0 - across * across)
      * (0.2 + 0.24 * scatter(cloud.middle, puff))
    pen.move_to(middle + across * reach, base)
    pen.ellipse(middle + across * reach, base, max(0.24 * reach, tall), tall, 0, pi, tau)
  }

  brush.fill(pen, night_cloud.toward(pale, 0.6 * sky.sun_height(cloud.middle) + 0.2).at(0.92))
}
