// Which latitudes and dates hold a mark, by letting the beam come within 3 cm of it. Nothing here
// can see the real home or other marks.
import ./calendar { Day, days_in_year }
import ./fit { Candidate, Mark, gap, snug }
import ./room { window_middle }
import ./sun { Home, Latitude, max_latitude, sun_at }

// A beam and its gap are both rounded, so one that's 3 cm off may really be nearly this far off.
const slack = F64(snug) + 1.25

// The model with its window aimed at the mark, if this latitude and date hold it. The chart's way
// of turning the window won't do, since it can be a few degrees out.
pub fn aimed(mark: Mark, latitude: Latitude, day: Day) -> Candidate? {
  claim if result is some(it) {
    it.home.latitude == latitude
      and it.home.day == day
      and gap(it.home, mark) == it.gap
      and it.gap <= 3
  }

  // Turning the window swings the beam round, but can't make it longer or shorter.
  sun = sun_at(Home { latitude, day, facing: 0 }, mark.minute)
  length = mark.spot.distance_from_window()
  if sun.up <= 0.0 { return none }
  if (window_middle * sun.right.hypot(sun.ahead) / sun.up - length).abs() > slack { return none }

  bearing = (sun.right.atan2(sun.ahead) + F64(mark.spot.x).atan2(F64(mark.spot.y))).to_degrees()
  leeway = if length > slack { (slack / length).asin().to_degrees() } else { 180.0 }
  first = (bearing - leeway).floor().to_int_clamped()
  last = (bearing + leeway).ceil().to_int_clamped()

  var best: Candidate? = none, least_swing = 0.0
  for degree in first..=last {
    home = Home { latitude, day, facing: degree.floor_mod(360) }
    off = gap(home, mark) else continue
    swing = (F64(degree) - bearing).abs()
    if off > snug { continue }
    if best is some(it) and (it.gap < off or (it.gap == off and least_swing <= swing)) { continue }
    best = Candidate { home, gap: off }
    least_swing = swing
  }

  best
}

pub fn holds(mark: Mark, latitude: Latitude, day: Day) -> Bool {
  aimed(mark, latitude, day) is not none
}

// Whether the model's latitude and date hold the mark, and its window is turned to suit.
pub fn is_aimed(model: Home, mark: Mark) -> Bool {
  claim if result { gap(model, mark) is some(off) and off <= 3 }

  aimed(mark, model.latitude, model.day)?.home == model
}

pub fn holding_days(mark: Mark, latitude: Latitude) -> List<Day> {
  claim every day: Day { result.has(day) == holds(mark, latitude, day) }

  var days = List<Day>()
  for day in 0..days_in_year {
    if holds(mark, latitude, day) { days.push(day) }
  }

  days
}

pub fn has_a_date(mark: Mark, latitude: Latitude) -> Bool {
  claim result == any day: Day { holds(mark, latitude, day) }

  for day in 0..days_in_year {
    if holds(mark, latitude, day) { return true }
  }

  false
}

pub fn holding_latitudes(mark: Mark) -> List<Latitude> {
  claim every latitude: Latitude { result.has(latitude) == has_a_date(mark, latitude) }

  var latitudes = List<Latitude>()
  for latitude in -max_latitude..=max_latitude {
    if has_a_date(mark, latitude) { latitudes.push(latitude) }
  }

  latitudes
}
