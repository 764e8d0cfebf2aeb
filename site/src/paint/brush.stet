// Strokes that all of the painters share.
import browser
import math { tau }
import ../plot { Plot }
import ../water { layer_count }

pub type Pen = CanvasRenderingContext2D

pub data Color { red: u8, green: u8, blue: u8, opacity: F64 = 1.0 }

pub const abyss = Color { red: 3, green: 8, blue: 20 }
pub const pale = Color { red: 214, green: 232, blue: 248 }
pub const called = Color { red: 255, green: 184, blue: 92 }
pub const resting = Color { red: 84, green: 204, blue: 255 }
pub const plankton = Color { red: 132, green: 240, blue: 120 }
pub const famine = Color { red: 185, green: 160, blue: 255 }
pub const blood = Color { red: 255, green: 72, blue: 104 }

pub fn Color.at(self, opacity: F64) -> Color { Color { ..self, opacity: opacity.clamp(0.0, 1.0) } }

pub fn Color.css(self) -> Text { "rgb({@red} {@green} {@blue} / {@opacity.to_fixed(3)})" }

pub fn Color.toward(self, other: Color, share: F64) -> Color {
  Color {
    red: blend(@red, other.red, share),
    green: blend(@green, other.green, share),
    blue: blend(@blue, other.blue, share),
  }
}

fn blend(from: u8, to: u8, share: F64) -> u8 {
  to_byte(F64(from) + (F64(to) - F64(from)) * share.clamp(0.0, 1.0))
}

fn to_byte(value: F64) -> u8 { u8(value.to_int_clamped(0, 255)) }

// Gives a canvas one pixel for each of the screen's, and returns a pen that counts in CSS pixels.
pub fn fitted_pen(canvas: HTMLCanvasElement) -> Pen? {
  density = min(window.device_pixel_ratio, 2.0)
  width = (F64(canvas.client_width) * density).round().to_int_clamped()
  height = (F64(canvas.client_height) * density).round().to_int_clamped()
  if width == 0 or height == 0 { return none }
  if canvas.width != width { canvas.width = width }
  if canvas.height != height { canvas.height = height }
  pen = try canvas.get_context("2d")
  pen.set_transform(density, 0, 0, density, 0, 0)
  pen
}

// Adds a circle to the path, so that many can be filled at once.
pub fn add_dot(pen: Pen, x: F64, y: F64, radius: F64) {
  pen.move_to(x + radius, y)
  pen.arc(x, y, radius, 0, tau)
}

pub fn dot(pen: Pen, x: F64, y: F64, radius: F64, color: Color) {
  pen.begin_path()
  add_dot(pen, x, y, radius)
  fill(pen, color)
}

pub fn halo(pen: Pen, x: F64, y: F64, radius: F64, color: Color) {
  glow = pen.create_radial_gradient(x, y, 0, x, y, radius)
  glow.add_color_stop(0, color.css())
  glow.add_color_stop(0.4, color.at(color.opacity * 0.35).css())
  glow.add_color_stop(1, color.at(0.0).css())
  pen.fill_style = glow
  pen.fill_rect(x - radius, y - radius, 2.0 * radius, 2.0 * radius)
}

pub fn fill(pen: Pen, color: Color) {
  pen.fill_style = color.css()
  pen.fill()
}

pub fn stroke(pen: Pen, color: Color, width: F64) {
  pen.stroke_style = color.css()
  pen.line_width = width
  pen.stroke()
}

pub fn label(
  pen: Pen,
  text: Str,
  x: F64,
  y: F64,
  color: Color,
  size: F64 = 12.0,
  align: CanvasTextAlign = :left,
) {
  pen.font = "{size}px system-ui, sans-serif"
  pen.text_align = align
  pen.text_baseline = :middle
  pen.fill_style = color.css()
  pen.fill_text(text, x, y)
}

var scratch: OffscreenCanvas? = none

// Paints a soft wash over the sea. `color_at` is given a position in `ticks`, which have to be
// evenly spaced, and a layer. Each answer is one pixel of a small picture, which is then stretched.
pub fn wash(pen: Pen, plot: Plot, ticks: [Int], color_at: fn(Int, Int) -> Color) {
  if ticks.size < 2 { return }
  var pixels = List.filled(4 * ticks.size * layer_count, u8(0))
  for layer in 0..layer_count {
    for column in 0..ticks.size {
      color = color_at(column, layer)
      at = 4 * (layer * ticks.size + column)
      pixels[at] = color.red
      pixels[at + 1] = color.green
      pixels[at + 2] = color.blue
      pixels[at + 3] = to_byte(255.0 * color.opacity)
    }
  }

  small = @scratch else OffscreenCanvas(ticks.size, layer_count)
  @scratch = small
  if small.width < ticks.size { small.width = ticks.size }
  small_pen = small.get_context("2d") else return
  small_pen.put_image_data(ImageData(Uint8ClampedArray(pixels), ticks.size), 0, 0)

  // Each column's color belongs at the middle of its pixel.
  (left, right) = (plot.x(F64(ticks[0])), plot.x(F64(ticks[ticks.size - 1])))
  pen.draw_image(
    small,
    0.5,
    0,
    ticks.size - 1,
    layer_count,
    left,
    plot.surface,
    right - left,
    plot.sea_height(),
  )
}
