import codec
import sha256
import ./cities { City }
import ./sun { Home }
import ./track { track_of }

// The proofs don't say that the search for a sunny room ends, so this tries every number.
test "every cat is dealt a room, with four hours of sun and a tip on the hour" {
  set_time_limit(120s)
  for number in 1..=cat_count {
    puzzle = deal(number)
    expect track_of(puzzle.home).size >= 240 and puzzle.tip % 60 == 0
  }
}

fn address_of(number: CatNumber) -> Text {
  puzzle = deal(number)
  home = puzzle.home
  "{puzzle.name()} {puzzle.city.name} {home.latitude} {home.day} {home.facing}"
}

test address_of {
  1   => "Miso lisbon 39 256 187"
  2   => "Magellan darwin -12 37 261"
  42  => "Pepper quito 0 30 136"
  999 => "Ptolemy hanoi 21 31 143"
}

// Links and saved cases name a home only by its cat's number. If this fails, some of them now mean
// another home, so mend the change and not the digest. New cats can have numbers after 999.
test "none of the 999 cats has moved house" {
  set_time_limit(120s)
  var directory = ""
  for number in 1..=999 { directory.add("{address_of(number)}\n") }
  expect codec.hex(sha256.sha256(directory))
    == "02bab1407cc32124c04ff5b15cb4274a798a39477213b88c2605884ac06d0695"
}

test "no city comes up twice until they all have" {
  var seen = Set<City>()
  for number in 1..=City.all.size { seen.add(deal(number).city) }
  expect seen.size == City.all.size
}

test "a polar night has no sunny minutes and no tip" {
  home = Home { latitude: 70, day: 354, facing: 180 }
  expect sunny_minutes(home) == 0 and tip_for(home) is none
}

test "the tip for a window that faces the noon sun is noon" {
  expect tip_for(Home { latitude: 45, day: 80, facing: 180 }) == 0
}
