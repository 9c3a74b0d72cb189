import ./calendar { Day }
import ./deal { CatNumber, deal }
import ./fit { Mark }
import ./holding { aimed, holds }
import ./room { Spot }
import ./sun { Home, Latitude }
import ./track { track_of }

// Miso's place at 12:00, and where the dials go when it's pinned.
const noon = Mark { minute: 0, spot: Spot { x: 9, y: 74 } }
const february = Home { latitude: 20, day: 33, facing: 187 }

test "halfway between two latitudes that hold, the northern is taken" {
  expect Pin(noon).turn_latitude(february, 0) == Home { latitude: 12, day: 357, facing: 187 }
  expect Pin(noon).turn_latitude(february, -1)?.latitude == -12
}

// 21 June is 134 days from both 7 February and 2 November.
test "halfway between two runs of dates, the one ahead is taken" {
  pin = Pin(noon)
  expect [170, 171].map(day => pin.turn_day(february, day)?.day) == [37, 305]
  expect pin.turn_latitude(Home { ..february, day: 170 }, 20)?.day == 33
  expect pin.turn_latitude(Home { ..february, day: 171 }, 20)?.day == 309
}

test "a run, and a step, go on across the new year" {
  pin = Pin(noon)

  // At 13°N, January's days are 2 or 3 cm off, and 30 December is the nearest that's 1 cm off.
  expect holds(noon, 13, 0) and holds(noon, 13, 364)
  expect pin.turn_latitude(february, 13)?.day == 363
  expect pin.step_day(Home { ..february, day: 313 }, :forward)?.day == 29
  expect pin.step_day(Home { ..february, day: 29 }, :back)?.day == 313
}

// What follows is a slow model of the rules under "Pinning" in README.md. It walks the dials a
// notch at a time.
fn has_date(mark: Mark, latitude: Int) -> Bool {
  latitude.abs() <= 70 and List.filled_by(365, day => holds(mark, latitude, day)).has(true)
}

fn days_nearest_first(day: Day) -> List<Day> {
  List.filled_by(183, it => it).flat_map(it => [(day + it) % 365, (day + 365 - it) % 365])
}

fn model_nearest_day(mark: Mark, latitude: Latitude, wanted: Day) -> Day? {
  days_nearest_first(wanted).first_where(day => holds(mark, latitude, day))
}

fn model_turn_latitude(mark: Mark, home: Home, wanted: Int) -> Home? {
  outward = List.filled_by(141, it => it).flat_map(it => [wanted + it, wanted - it])
  latitude = try outward.first_where(it => has_date(mark, it))
  var first = Int(try model_nearest_day(mark, latitude, home.day)), length = 0
  while holds(mark, latitude, (first + 364) % 365) { first = (first + 364) % 365 }
  while holds(mark, latitude, (first + length) % 365) { length += 1 }
  for off in 0..=3 {
    for day in days_nearest_first(home.day) {
      found = aimed(mark, latitude, day) else continue
      if found.gap == off and (day + 365 - first) % 365 < length { return found.home }
    }
  }

  none
}

fn model_step_latitude(mark: Mark, home: Home, by: Int) -> Home? {
  onward = List.filled_by(140, it => home.latitude + (it + 1) * by)
  model_turn_latitude(mark, home, try onward.first_where(it => has_date(mark, it)))
}

fn model_step_day(mark: Mark, home: Home, by: Int) -> Home? {
  onward = List.filled_by(364, it => (home.day + 365 + (it + 1) * by) % 365)
  aimed(mark, home.latitude, try onward.first_where(it => holds(mark, home.latitude, it)))?.home
}

type Move = to_latitude(Latitude) | to_day(Day) | north | south | later | earlier
type Moves = List<Move> where it.size <= 12

test "every move goes where the slow model goes, for a mark on a cat or astray" (
  number: CatNumber,
  pick: u16,
  is_astray: Bool,
  start: Home,
  moves: Moves,
) {
  set_time_limit(120s)
  naps = track_of(deal(number).home)
  nap = naps[Int(pick) % naps.size]
  stray = Spot { x: Int(pick) * 7 % 401 - 200, y: number * 13 % 321 }
  mark = Mark { minute: nap.minute, spot: if is_astray { stray } else { nap.spot } }
  pin = Pin(mark)
  pinned = pin.turn_latitude(start, start.latitude)
  expect pinned == model_turn_latitude(mark, start, start.latitude)
  expect is_astray or pinned is not none

  var home = pinned else return
  for move in moves {
    (found, expected) = match move {
      :to_latitude(it) => (pin.turn_latitude(home, it), model_turn_latitude(mark, home, it))
      :to_day(it) => {
        day = model_nearest_day(mark, home.latitude, it) else panic("no date holds")
        (pin.turn_day(home, it), aimed(mark, home.latitude, day)?.home)
      }
      :north => (pin.step_latitude(home, :forward), model_step_latitude(mark, home, 1))
      :south => (pin.step_latitude(home, :back), model_step_latitude(mark, home, -1))
      :later => (pin.step_day(home, :forward), model_step_day(mark, home, 1))
      :earlier => (pin.step_day(home, :back), model_step_day(mark, home, -1))
    }

    expect found == expected
    home = found else home
  }
}
