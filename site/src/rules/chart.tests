import ./calendar { days_from_solstice }
import ./case { Case }
import ./deal { CatNumber, deal }
import ./fit { Mark, is_snug, marks_of }
import ./room { Spot, nap_at }
import ./sun { Home }
import ./track { is_same_track, track_of }

test "the window is turned to meet the marks" {
  mark = Mark { minute: 0, spot: Spot { x: 50, y: 86 } }
  expect turned_to_fit(45, 80, [mark])?.facing == 210
}

test "one mark leaves both hemispheres open" {
  noon = Mark { minute: 0, spot: Spot { x: 0, y: 100 } }
  exact = candidates([noon]).filter(candidate => candidate.gap <= 1)
  expect exact.any(it => it.home.latitude > 60) and exact.any(it => it.home.latitude < -60)
}

test "two marks that are equally far from noon fit a second home, whose track is different" {
  home = Home { latitude: 39, day: 256, facing: 187 }
  marks = [-210, 210].filter_map(minute => Mark { minute, spot: try nap_at(home, minute) })
  expect candidates(marks).any(it => it.gap <= 1 and not is_same_track(home, it.home))
}

test "three marks that are far apart are enough to find a cat" {
  for number in 1..=60 {
    home = deal(number).home
    naps = track_of(home)
    chosen = [naps[10], naps[naps.size / 2], naps[naps.size - 11]]
    marks = chosen.map(nap => Mark { minute: nap.minute, spot: nap.spot })
    found = candidates(marks)
    expect is_same_track(home, found[0].home)
    expect found.any(it => is_under_same_sun(it.home, home))
  }
}

type Picks = List<u16> where 1 <= it.size <= 6

test "whichever naps are marked, the cat's own latitude and date are on the chart, and fit" (
  number: CatNumber,
  picks: Picks,
) {
  home = deal(number).home
  naps = track_of(home)
  chosen = picks.map(pick => naps[Int(pick) % naps.size])
  marks = chosen.map(nap => Mark { minute: nap.minute, spot: nap.spot })
  found = candidates(marks)
  expect is_snug(found[0].home, marks)
  expect found.any(it => is_under_same_sun(it.home, home) and is_snug(it.home, marks))
}

fn is_under_same_sun(a: Home, b: Home) -> Bool {
  a.latitude == b.latitude and days_from_solstice(a.day) == days_from_solstice(b.day)
}

test "a snapshot that isn't marked yet leaves the whole chart as it was" {
  home = deal(1).home
  var case = Case(1)
  case.ask(0)
  case.mark(0, nap_at(home, 0) else panic("the cat is out"))
  before = candidates(marks_of(case.snapshots))
  case.ask(60)
  expect chart_of(candidates(marks_of(case.snapshots)), home, case).shown == before
  expect before.any(it => it.home == home)
}
