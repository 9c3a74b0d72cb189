import ./case { Snapshot }
import ./room { Spot }
import ./sun { Home }

const bordeaux = Home { latitude: 45, day: 80, facing: 180 }
const noon = Mark { minute: 0, spot: Spot { x: 0, y: 100 } }

test "a gap is measured at the mark's own time" {
  morning = Mark { minute: -180, spot: Spot { x: 111, y: 140 } }
  expect gap(bordeaux, noon) == 0 and gap(bordeaux, morning) == 50
  expect widest_gap(bordeaux, [morning, noon]) == 50
  expect widest_gap(bordeaux, [noon, Mark { ..noon, minute: -480 }]) is none
}

test "a gap is rounded to the nearest centimeter, and one of 3 cm still fits" {
  near = Mark { ..noon, spot: Spot { x: 1, y: 103 } }
  far = Mark { ..noon, spot: Spot { x: 2, y: 103 } }
  expect gap(bordeaux, near) == 3 and is_snug(bordeaux, [noon, near])
  expect gap(bordeaux, far) == 4 and not is_snug(bordeaux, [noon, far])
}

test "a click within 45 cm of the cat goes to its middle, and one that's further off stays" {
  expect settled(Spot { x: 27, y: 136 }, noon.spot) == noon.spot
  expect settled(Spot { x: 1, y: 145 }, noon.spot) == Spot { x: 1, y: 145 }
}

test "a snapshot that isn't marked is left out" {
  expect marks_of([Snapshot { minute: 60 }, Snapshot { minute: 0, mark: noon.spot }]) == [noon]
}
