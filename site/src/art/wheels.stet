// The two round dials: the year, and the compass.
import browser
import time
import ../rules/calendar { Day, Minute, date_of, days_in_year, twin_day }
import ../rules/sun { Bearing, Home, sun_at }
import ../rules/words { Season, season_of }
import ./pen {
  Pen, Point, blueprint, chalk, dot, faint_chalk, fill_shape, gold, label, line, ring, shading,
  stroke,
}

pub const size = 140.0
const hub = Point(size / 2.0, size / 2.0)
const all_days: List<Day> = List.filled_by(days_in_year, day => day)
const mid_months = all_days.filter(day => date_of(day).day == 16)

pub table season_color(season: Season) -> Str {
  :winter => "#8ec9f5"
  :spring => "#8fdc9a"
  :summer => "#ffe066"
  :autumn => "#f2925c"
}

// How far round a wheel the point is, in `steps` to a turn.
fn step_at(point: Point, steps: Int) -> Int {
  degrees = (point.x - hub.x).atan2(hub.y - point.y).to_degrees()
  (degrees * F64(steps) / 360.0).round().to_int_clamped().floor_mod(steps)
}

pub fn day_at(point: Point) -> Day { step_at(point, days_in_year) }
pub fn bearing_at(point: Point) -> Bearing { step_at(point, 360) }

fn angle_of(day: Int) -> F64 { F64(day) * 360.0 / F64(days_in_year) }

// Each run of days is one slice, which is quicker to fill than a slice for each, and has no seams.
fn fill_days(pen: Pen, days: [Day], color: Str) {
  pen.begin_path()
  for index, day in days {
    if index == 0 or days[index - 1] != day - 1 { pen.move_to(hub.x, hub.y) }
    for edge in [angle_of(day) - angle_of(1) / 2.0, angle_of(day) + angle_of(1) / 2.0] {
      corner = hub.toward(edge, 69.0)
      pen.line_to(corner.x, corner.y)
    }
  }

  pen.fill_style = color
  pen.fill()
}

// `holding` is none if there's no pinned mark.
pub fn paint_year_wheel(pen: Pen, home: Home, holding: List<Day>?) {
  dot(pen, hub, 69.0, blueprint)

  // A run may be only a day or two wide, so it's lit as well as left out of the shade.
  if holding is some(days) { fill_days(pen, days, "#5b93d4") }
  for day in mid_months {
    pen.begin_path()
    middle = (angle_of(day) - 90.0).to_radians()
    pen.arc(hub.x, hub.y, 60, middle - 0.19, middle + 0.19)
    stroke(pen, season_color(season_of(Home { ..home, day })), 5.0)
  }

  if holding is some(days) {
    fill_days(pen, all_days.filter(day => not days.has(day)), shading)
  }

  for day in mid_months {
    initial = time.month_names[date_of(day).month - 1][..1]
    label(pen, initial, hub.toward(angle_of(day), 46.0), 11, faint_chalk)
  }

  // The hollow knob is the other day on which the sun takes the same path.
  twin = hub.toward(angle_of(twin_day(home.day)), 60.0)
  dot(pen, twin, 4.5, blueprint)
  ring(pen, twin, 4.5, chalk, 1.5)

  knob = hub.toward(angle_of(home.day), 60.0)
  line(pen, [hub, hub.toward(angle_of(home.day), 35.0)], chalk, 2.5)
  dot(pen, hub, 11.0, gold)
  dot(pen, knob, 7.0, chalk)
  stroke(pen, blueprint, 2.0)
}

// The room is seen from above, with the sun on the rim for as long as it's up.
pub fn paint_compass(pen: Pen, home: Home, minute: Minute) {
  dot(pen, hub, 69.0, blueprint)
  facing = F64(home.facing)
  outlook = [hub, hub.toward(facing - 22.0, 58.0), hub.toward(facing + 22.0, 58.0)]
  fill_shape(pen, outlook, "#ffcf6b30")
  for tick in 0..360 by 15 {
    line(pen, [hub.toward(F64(tick), 58.0), hub.toward(F64(tick), 63.0)], faint_chalk, 1.0)
  }

  for quarter, letter in ["N", "E", "S", "W"] {
    label(pen, letter, hub.toward(F64(quarter) * 90.0, 45.0), 12, chalk)
  }

  walls = [45.0, 135.0, 225.0, 315.0].map(corner => hub.toward(facing + corner, 25.0))
  fill_shape(pen, walls, "#3f70a8")
  line(pen, [hub.toward(facing - 27.0, 20.0), hub.toward(facing + 27.0, 20.0)], gold, 4.0)
  arrow = [hub.toward(facing, 69.0), hub.toward(facing - 8.0, 54.0), hub.toward(facing + 8.0, 54.0)]
  fill_shape(pen, arrow, chalk)

  sun = sun_at(Home { ..home, facing: 0 }, minute)
  if sun.up > 0.0 {
    dot(pen, hub.toward(sun.right.atan2(sun.ahead).to_degrees(), 61.0), 5.5, gold)
  }
}
