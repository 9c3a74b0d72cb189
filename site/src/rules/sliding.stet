// Where the dials go while a mark is pinned. Each move gives none if there's nowhere to go.
import ./calendar { Day, days_in_year }
import ./fit { Mark }
import ./pin { aimed, holding_days, holding_latitudes, holds }
import ./sun { Home, Latitude }

// Finding the latitudes takes too long to do at each point of a drag, so they're kept.
pub type Pin { pub readonly mark: Mark, pub readonly latitudes: List<Latitude> }
  claim every latitude: Latitude {
    @latitudes.has(latitude) == any day: Day { holds(@mark, latitude, day) }
  }

pub fn Pin.new(mark: Mark) -> Pin {
  claim result.mark == mark

  Pin { mark, latitudes: holding_latitudes(mark) }
}

// Forward is to the north, or to a later date.
pub table Step | sign: Int {
  back         | -1
  forward      | 1
}

pub fn Pin.turn_latitude(self, home: Home, wanted: Latitude) -> Home? {
  latitude = try @latitudes.min_by(it => ((it - wanted).abs(), -it))
  with_date_following(@mark, latitude, home.day)
}

pub fn Pin.step_latitude(self, home: Home, step: Step) -> Home? {
  beyond = @latitudes.filter(it => (it - home.latitude) * step.sign > 0)
  with_date_following(@mark, try beyond.min_by(it => (it - home.latitude).abs()), home.day)
}

pub fn Pin.turn_day(self, home: Home, wanted: Day) -> Home? {
  day = try holding_days(@mark, home.latitude).min_by(it => remoteness(wanted, it))
  aimed(@mark, home.latitude, day)?.home
}

pub fn Pin.step_day(self, home: Home, step: Step) -> Home? {
  others = holding_days(@mark, home.latitude).filter(it => it != home.day)
  day = try others.min_by(it => days_to(home.day, it, step))
  aimed(@mark, home.latitude, day)?.home
}

// The date goes to the nearest run of days that hold, and in it to the one that's least off.
fn with_date_following(mark: Mark, latitude: Latitude, present: Day) -> Home? {
  days = holding_days(mark, latitude)
  nearest = try days.min_by(it => remoteness(present, it))
  run = run_around(nearest, days).filter_map(day => aimed(mark, latitude, day))
  run.min_by(it => (it.gap, remoteness(present, it.home.day)))?.home
}

// The day, and those of `days` that are joined to it with no break, even across the new year.
fn run_around(day: Day, days: [Day]) -> List<Day> {
  var run: List<Day> = [day]
  for step in Step.all {
    for count in 1..days_in_year {
      next = (day + count * step.sign).floor_mod(days_in_year)
      if not days.has(next) { break }
      run.push(next)
    }
  }

  run
}

fn days_to(from: Day, to: Day, step: Step) -> Int {
  (if step is :forward { to - from } else { from - to }).floor_mod(days_in_year)
}

// This orders days by how near they are, with the one ahead first of two that are equally near.
fn remoteness(from: Day, to: Day) -> Int {
  min(2 * days_to(from, to, :forward), 2 * days_to(from, to, :back) + 1)
}
