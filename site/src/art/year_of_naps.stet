// The two pictures of a year: its tracks on the floor, and a strip that shows its hours of sun.
import browser
import time
import ../rules/calendar { Day, date_of, days_in_year, earliest, latest }
import ../rules/deal { Coat, Puzzle }
import ../rules/sun { Home }
import ../rules/year { DayOfNaps }
import ./camera { on_floor, scale_at }
import ./cat { paint_cat }
import ./model_room { path_of }
import ./pen { Pen, Point, blueprint, chalk, faint_chalk, label, line }
import ./photo { paint_real_room }
import ./wheels { season_color }
import ../rules/track { Nap }

// The cat is drawn at every hour of the day, and small, so that they all fit. Each week that has
// gone by leaves its track behind.
pub fn paint_parade(pen: Pen, puzzle: Puzzle, year: [DayOfNaps], today: Day) {
  paint_real_room(pen, Home { ..puzzle.home, day: today }, puzzle.tip)
  for day in 0..today by 7 {
    for stretch in year[day].stretches {
      line(pen, path_of(stretch), season_color(year[day].season), 1.6)
    }
  }

  for stretch in year[today].stretches { line(pen, path_of(stretch), "#ffffff", 3.0) }
  paint_hourly_cats(pen, puzzle.coat(), year[today].on_the_hour())
}

fn paint_hourly_cats(pen: Pen, coat: Coat, naps: [Nap]) {
  // The hours go beside cats that are in a column, and below those that are in a row.
  span = on_floor(naps.last()?.spot else return) - on_floor(naps[0].spot)
  aside = if span.y.abs() > span.x.abs() { Point(42.0, 0.0) } else { Point(0.0, 30.0) }
  for nap in naps.sorted_by(it => it.spot.y) {
    (point, scale) = (on_floor(nap.spot), 0.55 * scale_at(F64(nap.spot.y)))
    paint_cat(pen, coat, point, scale)
    hour = 12 + nap.minute / 60
    label(pen, "{hour}", point + aside * scale, 12, "#ffffff", halo: "#5a2c14")
  }
}

pub const strip_height = 76.0
const plot_height = 60.0

// The year runs across the strip, and the day runs down it.
pub fn paint_strip(pen: Pen, year: [DayOfNaps], today: Day) {
  day_width = camera.width / F64(days_in_year)
  minute_height = plot_height / F64(latest - earliest)
  pen.fill_style = blueprint
  pen.fill_rect(0, 0, camera.width, strip_height)
  for naps in year {
    x = F64(naps.day) * day_width
    pen.fill_style = if naps.day <= today { season_color(naps.season) } else { "#3f70a8" }
    for stretch in naps.stretches {
      top = F64(stretch[0].minute - earliest) * minute_height
      pen.fill_rect(x, top, day_width + 0.5, F64(stretch.size) * minute_height)
    }

    date = date_of(naps.day)
    if date.day == 15 {
      label(
        pen,
        time.month_names[date.month - 1][..3],
        Point(x, plot_height + 7.0),
        13,
        faint_chalk,
      )
    }
  }

  now = (F64(today) + 0.5) * day_width
  line(pen, [Point(now, 0.0), Point(now, plot_height)], chalk, 2.0)
}
