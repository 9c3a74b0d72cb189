import ./case { Snapshot }
import ./deal { deal }
import ./room { Spot, nap_at }
import ./sun { Home }
import ./track { is_same_track, track_of }

const bordeaux = Home { latitude: 45, day: 80, facing: 180 }
const noon = Mark { minute: 0, spot: Spot { x: 0, y: 100 } }

test "a gap is measured at the mark's own time" {
  morning = Mark { minute: -180, spot: Spot { x: 111, y: 140 } }
  expect gap(bordeaux, noon) == 0 and gap(bordeaux, morning) == 50
  expect widest_gap(bordeaux, [morning, noon]) == 50
  expect widest_gap(bordeaux, [noon, Mark { ..noon, minute: -480 }]) is none
}

test "a snapshot that isn't marked is left out" {
  expect marks_of([Snapshot { minute: 60 }, Snapshot { minute: 0, mark: noon.spot }]) == [noon]
}

test "the window is turned to meet the marks" {
  mark = Mark { minute: 0, spot: Spot { x: 50, y: 86 } }
  expect turned_to_fit(45, 80, [mark])?.facing == 210
}

test "one mark leaves both hemispheres open" {
  exact = candidates([noon]).filter(candidate => candidate.gap <= 1)
  expect exact.any(it => it.home.latitude > 60) and exact.any(it => it.home.latitude < -60)
}

test "two marks that are equally far from noon fit a second home, whose track is different" {
  home = Home { latitude: 39, day: 256, facing: 187 }
  marks = [-210, 210].filter_map(minute => Mark { minute, spot: try nap_at(home, minute) })
  expect candidates(marks).any(it => it.gap <= 1 and not is_same_track(home, it.home))
}

test "three marks that are far apart are enough to find a cat" {
  for number in 1..=60 {
    home = deal(number).home
    naps = track_of(home)
    chosen = [naps[10], naps[naps.size / 2], naps[naps.size - 11]]
    marks = chosen.map(nap => Mark { minute: nap.minute, spot: nap.spot })
    expect is_same_track(home, candidates(marks)[0].home)
  }
}
