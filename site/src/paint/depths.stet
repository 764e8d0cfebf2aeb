// Paints the water, and the light that hunters see by.
import browser
import math { tau }
import ../light
import ../plot { Plot }
import ../sky { Sky }
import ./brush { Color, Pen, abyss, pale }

const shallows = Color { red: 7, green: 22, blue: 48 }
const sunlit = Color { red: 52, green: 160, blue: 200 }
const moonlit = Color { red: 140, green: 152, blue: 226 }

// `step` is how many ticks lie between the samples.
pub fn paint(pen: Pen, plot: Plot, weather: Sky, step: Int, strength: F64 = 1.0) {
  paint_dark_water(pen, plot)
  ticks = plot.ticks(step)
  lights = ticks.map(tick => weather.light_at(tick))
  tints = ticks.map(
    tick => moonlit.toward(sunlit, 0.5 + (sky.sunlight(tick) - sky.moonlight(tick)) / 400.0)
  )

  pen.save()
  pen.global_alpha = strength
  pen.begin_path()
  for i, tick in ticks {
    pen.line_to(plot.x(F64(tick)), plot.y(light.sight_meters(lights[i])))
  }

  brush.stroke(pen, pale.at(0.4), 1.0)
  pen.line_to(plot.left + plot.width, plot.surface)
  pen.line_to(plot.left, plot.surface)
  pen.clip()
  brush.wash(
    pen,
    plot,
    ticks,
    (i, layer) => tints[i].at(
      shaft(ticks[i], layer) * (0.26 + F64(light.glare(lights[i], layer)) / 1300.0)
    ),
  )
  pen.restore()
}

// Waves break the light into slanting shafts.
const shafts = List.filled_by(
  256,
  i => 1.0 + 0.08 * (tau * F64(11 * i) / 256.0).sin() * (tau * F64(3 * i) / 256.0).sin(),
)

fn shaft(tick: Int, layer: Int) -> F64 { shafts[(3 * tick + layer) & 255] }

fn paint_dark_water(pen: Pen, plot: Plot) {
  dark = pen.create_linear_gradient(0, plot.surface, 0, plot.bottom)
  dark.add_color_stop(0, shallows.css())
  dark.add_color_stop(1, abyss.css())
  pen.fill_style = dark
  pen.fill_rect(plot.left, plot.surface, plot.width, plot.sea_height())
}

pub fn paint_scale(pen: Pen, plot: Plot) {
  right = plot.left + plot.width
  for meters in 50..300 by 50 {
    y = plot.y(F64(meters))
    pen.fill_style = pale.at(0.05).css()
    pen.fill_rect(plot.left, y, plot.width - 52.0, 1)
    brush.label(pen, "{meters} m", right - 8.0, y, pale.at(0.6), size: 11.0, align: :right)
  }
}
