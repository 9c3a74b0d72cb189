import ./calendar { Day }
import ./deal { cat_count, deal }
import ./fit { Mark, gap }
import ./plain_sun { landing_of }
import ./room { Spot, beam_at }
import ./sun { Home, Latitude }
import ./track { track_of }

// Miso's place at 12:00.
const noon = Mark { minute: 0, spot: Spot { x: 9, y: 74 } }

fn span(first: Int, last: Int) -> List<Int> { List.filled_by(last - first + 1, it => first + it) }

test "Miso's noon mark is held from 12° to 61°, and at 20°N by two runs of nine days" {
  expect holding_latitudes(noon) == span(-61, -12) + span(12, 61)
  expect holding_days(noon, 20) == span(29, 37) + span(305, 313)
  expect aimed(noon, 20, 33)?.home == Home { latitude: 20, day: 33, facing: 187 }
}

test "nothing holds a mark that's beside the window at 09:00" {
  expect holding_latitudes(Mark { minute: -180, spot: Spot { x: -20, y: 20 } }).is_empty()
}

// This is every mark that can be on a cat, so it leaves nothing for a proof to add.
test "at every nap of every cat, the real latitude and date hold the mark, 0 cm off" {
  set_time_limit(120s)
  for number in 1..=cat_count {
    home = deal(number).home
    for nap in track_of(home) {
      expect aimed(Mark { minute: nap.minute, spot: nap.spot }, home.latitude, home.day)?.gap == 0
    }
  }
}

// This tries all 360 degrees, and breaks a tie by where plain_sun.tests has the light fall.
fn expect_best_aim(mark: Mark, latitude: Latitude, day: Day) {
  homes = List.filled_by(360, facing => Home { latitude, day, facing })
  least = homes.filter_map(home => gap(home, mark)).filter(off => off <= 3).min()
  found = aimed(mark, latitude, day)
  expect found?.gap == least
  best = found else return
  expect gap(best.home, mark) == least
  for home in homes.filter(it => gap(it, mark) == least) {
    expect unrounded_gap(best.home, mark) <= unrounded_gap(home, mark) + 1e-6
  }
}

fn unrounded_gap(home: Home, mark: Mark) -> F64 {
  (x, y) = landing_of(home, mark.minute, 0.0, 100.0) else panic("the sun is down")
  (x - F64(mark.spot.x)).hypot(y - F64(mark.spot.y))
}

type Nudge = Int where -5 <= it <= 5
type Daytime = Int where -480 <= it <= 480

test "a mark that's near a beam is held just if some degree of the 360 would do, and by the best" (
  home: Home,
  minute: Daytime,
  across: Nudge,
  along: Nudge,
) {
  beam = beam_at(home, minute) else return
  if beam.distance_from_window() > 400.0 { return }
  mark = Mark { minute, spot: Spot { x: beam.x + across, y: beam.y + along } }
  expect_best_aim(mark, home.latitude, home.day)
}

test "so are marks at the foot of the window, along its wall and in a far corner, all year" {
  set_time_limit(120s)
  (minute, x, y, latitude) = each(
    (0, 0, 0, 0),
    (0, 3, 3, 23),
    (7, -2, 4, -10),
    (31, 3, 16, 15),
    (-200, 200, 0, -45),
    (180, -113, 86, 50),
    (-400, -200, 320, 70),
  )
  mark = Mark { minute, spot: Spot { x, y } }
  expect not holding_days(mark, latitude).is_empty()
  for day in 0..365 { expect_best_aim(mark, latitude, day) }
}
