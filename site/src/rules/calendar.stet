// Days of the year and times of day. The year has no leap day, and the clock is a sundial's.
import time

pub const days_in_year = 365
pub const june_solstice = 171

// Day 0 is 1 January.
pub type Day = Int where 0 <= it < days_in_year

// Whole minutes from local noon, when the sun is highest. The morning's are negative.
pub type Minute = Int where -720 <= it < 720

// The page's clock runs from 04:00 to 20:00, which takes in every nap (see nap_hours.stet).
pub const earliest = -480
pub const latest = 480

// How far a day is from 21 June, going whichever way round the year is shorter.
pub fn days_from_solstice(day: Day) -> Int {
  apart = (day - june_solstice).abs()
  min(apart, days_in_year - apart)
}

// The day that's as far from the solstice on its other side, when the sun takes the same path.
pub fn twin_day(day: Day) -> Day {
  claim days_from_solstice(result) == days_from_solstice(day)
  claim (result == day) == (day == june_solstice)

  (2 * june_solstice - day).floor_mod(days_in_year)
}

// Day numbers start from 1970, which wasn't a leap year.
pub fn date_of(day: Day) -> time.Date { time.Date.from_day_number(day) }

pub fn date_text(day: Day) -> Text {
  date = date_of(day)
  "{date.day} {time.month_names[date.month - 1]}"
}

pub fn clock_text(minute: Minute) -> Text {
  since_midnight = minute + 720
  "{(since_midnight / 60).zero_pad(2)}:{(since_midnight % 60).zero_pad(2)}"
}

expect date_text(0) == "1 January" and date_text(364) == "31 December"
expect date_text(june_solstice) == "21 June"
expect date_text(120) == "1 May" and date_text(twin_day(120)) == "11 August"
expect clock_text(-720) == "00:00" and clock_text(-1) == "11:59" and clock_text(125) == "14:05"
