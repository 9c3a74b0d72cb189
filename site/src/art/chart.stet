// The navigator's chart has the year across it and latitude up it, and glows where the marks fit.
import browser
import time
import ../rules/calendar { days_in_year, twin_day }
import ../rules/chart { widest_charted_gap }
import ../rules/fit { Candidate }
import ../rules/sun { Home, max_latitude }
import ../rules/words { latitude_text }
import ./pen { Pen, Point, blueprint, chalk, faint_chalk, label, line, ring }

pub const width = 560.0
pub const height = 330.0
const left = 48.0
const top = 10.0
const bottom = height - 28.0
const day_width = (width - left - 10.0) / F64(days_in_year)
const degree_height = (bottom - top) / F64(2 * max_latitude)

pub fn on_chart(day: Int, latitude: Int) -> Point {
  Point(left + F64(day) * day_width, top + F64(max_latitude - latitude) * degree_height)
}

fn with_twin(home: Home) -> List<Home> { [home, Home { ..home, day: twin_day(home.day) }] }

// The candidate that a click means. A good fit draws it from a little further off than a poor one.
pub fn candidate_near(point: Point, candidates: [Candidate]) -> Home? {
  var nearby = List<(Home, F64)>()
  for candidate in candidates {
    for home in with_twin(candidate.home) {
      offset = on_chart(home.day, home.latitude) - point
      distance = offset.x.hypot(offset.y)
      if distance < 24.0 { nearby.push((home, distance + F64(candidate.gap))) }
    }
  }

  nearby.min_by(it => it.1).map(it => it.0)
}

pub fn paint_chart(pen: Pen, candidates: [Candidate], model: Home) {
  pen.fill_style = blueprint
  pen.fill_rect(0, 0, width, height)
  for candidate in reverse candidates {
    glow = (1.0 - F64(candidate.gap) / F64(widest_charted_gap + 1)).powi(2)
    pen.fill_style = "rgb({45.0 + 210.0 * glow} {80.0 + 150.0 * glow} 120)"
    for home in with_twin(candidate.home) {
      cell = Point(day_width, degree_height) + 1.0
      corner = on_chart(home.day, home.latitude) - cell / 2.0
      pen.fill_rect(corner.x, corner.y, cell.x, cell.y)
    }
  }

  paint_axes(pen)
  ring(pen, on_chart(model.day, model.latitude), 7.0, chalk, 2.0)
}

fn paint_axes(pen: Pen) {
  for latitude in -60..=60 by 20 {
    start = on_chart(0, latitude)
    line(pen, [start, on_chart(days_in_year, latitude)], "#ffffff20", 1.0)
    label(pen, latitude_text(latitude), start - Point(24.0, 0.0), 12, faint_chalk)
  }

  for month, name in time.month_names {
    x = on_chart(month * days_in_year / 12, 0).x
    line(pen, [Point(x, top), Point(x, bottom)], "#ffffff20", 1.0)
    label(pen, name[..3], Point(x + 15.0 * day_width, bottom + 15.0), 12, faint_chalk)
  }
}
