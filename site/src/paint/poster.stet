// Paints the finished chart: the month in rows, each over a ribbon that shows who was still alive.
import browser
import ../calendar { midnight_of, night_count, ticks_per_day }
import ../logbook { Entry }
import ../month { Month }
import ../plot { Plot }
import ../swarm { billion }
import ./brush { Color, Pen, abyss, pale }
import ./overview

const heading_height = 64.0
const left_margin = 48.0
const right_margin = 16.0
const sky_height = 34.0
const sea_height = 132.0
const ribbon_height = 22.0
const row_height = 226.0

const living = Color { red: 120, green: 240, blue: 235 }

pub table Layout | width: F64 | nights_per_row: Int {
  wide           | 1200.0     | 7
  narrow         | 440.0      | 4
}

fn Layout.row_count(self) -> Int { night_count / @nights_per_row }

pub fn Layout.height(self) -> F64 { heading_height + F64(@row_count()) * row_height }

pub fn paint(pen: Pen, layout: Layout, month: Month, retries: Int) {
  pen.fill_style = abyss.css()
  pen.fill_rect(0, 0, layout.width, layout.height())
  brush.label(
    pen,
    "A Billion Come to Supper · Sea {month.seed}",
    left_margin,
    24.0,
    pale,
    size: 15.0,
  )
  brush.label(pen, logbook.headline(month, retries), left_margin, 45.0, brush.called, size: 13.0)

  entries = logbook.entries(month)
  for row in 0..layout.row_count() {
    plot = row_plot(layout, row)
    overview.paint(pen, plot, month, has_halo: true)
    paint_scale(pen, plot)
    paint_ribbon(pen, plot, month)
    for index in row * layout.nights_per_row..(row + 1) * layout.nights_per_row {
      label_night(pen, plot, index + 1, entries.get(index))
    }
  }
}

fn row_plot(layout: Layout, row: Int) -> Plot {
  top = heading_height + F64(row) * row_height
  ticks_wide = F64(layout.nights_per_row * ticks_per_day)
  Plot {
    first_tick: F64(row) * ticks_wide,
    ticks_wide,
    left: left_margin,
    width: layout.width - left_margin - right_margin,
    top,
    surface: top + sky_height,
    bottom: top + sky_height + sea_height,
  }
}

fn paint_scale(pen: Pen, plot: Plot) {
  for meters in [0, 100, 200] {
    brush.label(
      pen,
      "{meters} m",
      plot.left - 6.0,
      plot.y(F64(meters)),
      pale.at(0.6),
      size: 10.0,
      align: :right,
    )
  }
}

// The ribbon is the whole billion. Each part is painted over the last, from the bottom edge up.
fn paint_ribbon(pen: Pen, plot: Plot, month: Month) {
  ticks = plot.ticks(4).filter(tick => tick <= month.tick())
  fill_ribbon(pen, plot, ticks, brush.blood, _ => billion)
  fill_ribbon(pen, plot, ticks, brush.famine, tick => month.at(tick).alive + month.at(tick).starved)
  fill_ribbon(pen, plot, ticks, living, tick => month.at(tick).alive)
}

fn fill_ribbon(pen: Pen, plot: Plot, ticks: [Int], color: Color, count_at: fn(Int) -> Int) {
  last = ticks.last() else return
  base = plot.bottom + 4.0 + ribbon_height
  pen.begin_path()
  for tick in ticks {
    pen.line_to(plot.x(F64(tick)), base - ribbon_height * F64(count_at(tick)) / F64(billion))
  }

  brush.stroke(pen, color.at(0.9), 2.0)
  pen.line_to(plot.x(F64(last)), base)
  pen.line_to(plot.left, base)
  brush.fill(pen, color.toward(abyss, 0.68))
}

fn label_night(pen: Pen, plot: Plot, night: Int, entry: Entry?) {
  moon_x = plot.x(F64(midnight_of(night)))
  brush.label(
    pen,
    "{night}",
    moon_x - 16.0,
    plot.top + sky_height / 2.0,
    pale.at(0.7),
    align: :right,
  )
  if entry is some(played) {
    y = plot.bottom + ribbon_height + 15.0
    brush.label(
      pen,
      logbook.in_millions(played.alive),
      moon_x,
      y,
      living,
      size: 11.0,
      align: :center,
    )
  }
}
