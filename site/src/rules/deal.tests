import ./cities { City }
import ./sun { Home }
import ./track { track_of }

// The proofs don't say that the search for a sunny room ends, so this tries every number.
test "every cat is dealt a room, with four hours of sun and a tip on the hour" {
  set_time_limit(120s)
  for number in 1..=cat_count {
    puzzle = deal(number)
    expect track_of(puzzle.home).size >= 240 and puzzle.tip % 60 == 0
  }
}

test "no city comes up twice until they all have" {
  var seen = Set<City>()
  for number in 1..=City.all.size { seen.add(deal(number).city) }
  expect seen.size == City.all.size
}

test "a polar night has no sunny minutes and no tip" {
  home = Home { latitude: 70, day: 354, facing: 180 }
  expect sunny_minutes(home) == 0 and tip_for(home) is none
}

test "the tip for a window that faces the noon sun is noon" {
  expect tip_for(Home { latitude: 45, day: 80, facing: 180 }) == 0
}
