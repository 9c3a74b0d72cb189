// The pin in a mark, and where the dials go while it's in. Each move gives none if there's nowhere
// to go.
import ./calendar { Day, days_in_year }
import ./fit { Mark }
import ./holding { aimed, has_a_date, holding_days, holding_latitudes, holds, is_aimed }
import ./step { Step }
import ./sun { Home, Latitude }

// Finding the latitudes takes too long to do at each point of a drag, so they're kept.
pub type Pin { pub readonly mark: Mark, pub readonly latitudes: List<Latitude> }
  claim every latitude: Latitude { @latitudes.has(latitude) == has_a_date(@mark, latitude) }

pub fn Pin.new(mark: Mark) -> Pin {
  claim result.mark == mark

  Pin { mark, latitudes: holding_latitudes(mark) }
}

pub fn Pin.turn_latitude(self, home: Home, wanted: Latitude) -> Home? {
  claim (result is none) == every latitude: Latitude { not has_a_date(@mark, latitude) }
  claim if result is some(it) { is_aimed(it, @mark) }

  // No latitude that holds is nearer, or as near and further north.
  claim if result is some(it) {
    every other: Latitude {
      not has_a_date(@mark, other)
        or (other - wanted).abs() > (it.latitude - wanted).abs()
        or ((other - wanted).abs() == (it.latitude - wanted).abs() and other <= it.latitude)
    }
  }

  latitude = try @latitudes.min_by(it => ((it - wanted).abs(), -it))
  with_date_following(@mark, latitude, home.day)
}

spec fn is_beyond(latitude: Latitude, from: Latitude, step: Step) -> Bool {
  if step is :forward { latitude > from } else { latitude < from }
}

pub fn Pin.step_latitude(self, home: Home, step: Step) -> Home? {
  claim if result is some(it) {
    is_aimed(it, @mark) and is_beyond(it.latitude, home.latitude, step)
  }

  // No latitude that holds is passed over.
  claim every other: Latitude {
    if has_a_date(@mark, other) and is_beyond(other, home.latitude, step) {
      result is some(it) and not is_beyond(it.latitude, other, step)
    }
  }

  beyond = @latitudes.filter(it => (it - home.latitude) * step.sign > 0)
  with_date_following(@mark, try beyond.min_by(it => (it - home.latitude).abs()), home.day)
}

// These count days afresh, so that a slip in `days_to` or `remoteness` can't pass unnoticed.
spec fn days_ahead(from: Day, to: Day) -> Int {
  if to >= from { to - from } else { to + 365 - from }
}

spec fn days_apart(a: Day, b: Day) -> Int { min(days_ahead(a, b), days_ahead(b, a)) }

pub fn Pin.turn_day(self, home: Home, wanted: Day) -> Home? {
  claim (result is none) == not has_a_date(@mark, home.latitude)
  claim if result is some(it) { is_aimed(it, @mark) and it.latitude == home.latitude }

  // No date that holds is nearer, or as near and ahead.
  claim if result is some(it) {
    every other: Day {
      not holds(@mark, home.latitude, other)
        or days_apart(wanted, other) > days_apart(wanted, it.day)
        or (days_apart(wanted, other) == days_apart(wanted, it.day)
          and days_ahead(wanted, it.day) <= days_ahead(wanted, other))
    }
  }

  day = try holding_days(@mark, home.latitude).min_by(it => remoteness(wanted, it))
  aimed(@mark, home.latitude, day)?.home
}

pub fn Pin.step_day(self, home: Home, step: Step) -> Home? {
  claim if result is some(it) {
    is_aimed(it, @mark) and it.latitude == home.latitude and it.day != home.day
  }

  // No date that holds is passed over.
  claim every other: Day {
    if holds(@mark, home.latitude, other) and other != home.day {
      result is some(it) and match step {
        :forward => days_ahead(home.day, it.day) <= days_ahead(home.day, other)
        :back => days_ahead(it.day, home.day) <= days_ahead(other, home.day)
      }
    }
  }

  others = holding_days(@mark, home.latitude).filter(it => it != home.day)
  day = try others.min_by(it => days_to(home.day, it, step))
  aimed(@mark, home.latitude, day)?.home
}

// The date goes to the nearest run of days that hold, and in it to the one that's least off.
fn with_date_following(mark: Mark, latitude: Latitude, present: Day) -> Home? {
  claim (result is none) == not has_a_date(mark, latitude)
  claim if result is some(it) { is_aimed(it, mark) and it.latitude == latitude }

  days = holding_days(mark, latitude)
  nearest = try days.min_by(it => remoteness(present, it))
  run = run_around(nearest, days).filter_map(day => aimed(mark, latitude, day))
  run.min_by(it => (it.gap, remoteness(present, it.home.day)))?.home
}

// The day, and those of `days` that are joined to it with no break, even across the new year.
fn run_around(day: Day, days: [Day]) -> List<Day> {
  var run: List<Day> = [day]
  for step in Step.all {
    for count in 1..days_in_year {
      next = (day + count * step.sign).floor_mod(days_in_year)
      if not days.has(next) { break }
      run.push(next)
    }
  }

  run
}

fn days_to(from: Day, to: Day, step: Step) -> Int {
  (if step is :forward { to - from } else { from - to }).floor_mod(days_in_year)
}

// This orders days by how near they are, with the one ahead first of two that are equally near.
fn remoteness(from: Day, to: Day) -> Int {
  min(2 * days_to(from, to, :forward), 2 * days_to(from, to, :back) + 1)
}
