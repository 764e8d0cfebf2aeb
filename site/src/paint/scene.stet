// Paints the view that the game is played in. The past is on the left, and the future on the right.
import ../plot { Plot }
import ../signal { Call }
import ../tries { Tries }
import ./brush { Pen }
import ./depths
import ./fish
import ./heavens
import ./plankton
import ./shrimp
import ./trail

// How far across the canvas the present moment is, and how far down it the sea begins.
const present_share = 0.375
const sky_share = 0.16

const course_ticks = 80

// `progress` is how much of the next tick has passed, from 0 up to 1.
pub fn paint(pen: Pen, width: F64, height: F64, tries: Tries, call: Call, progress: F64) {
  month = tries.current
  now = F64(month.tick()) + progress
  ticks_wide = (width / 3.2).clamp(200.0, 480.0)
  first_tick = now - present_share * ticks_wide
  plot = Plot { first_tick, ticks_wide, width, surface: sky_share * height, bottom: height }
  forecast = month.forecast(List.filled(course_ticks, call))

  heavens.paint(pen, plot, month.sky)
  depths.paint(pen, plot, month.sky, 1)
  depths.paint_scale(pen, plot)
  plankton.paint(pen, plot, month)
  fish.paint(pen, plot, month.sky, now)
  trail.paint(pen, plot, month, 1)
  fish.paint_catch(pen, plot, month, 1)
  if tries.earlier is some(earlier) { trail.paint_middle(pen, plot, earlier) }
  shrimp.paint_course(pen, plot, now, forecast)
  shrimp.paint_call(pen, plot, month.sea.signal, call, now)
  shrimp.paint(pen, plot, month, forecast[0], now)
  fish.paint_sparks(pen, plot, month, now)
}
