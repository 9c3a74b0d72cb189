// The list of the cats that the player has begun, and the dots on its map.
import ./case { Case }
import ./casebook { Casebook }
import ./cities { City }
import ./deal { CatNumber, city_of }

// A city would give away the latitude, so there's no room for one while the case is open.
pub type Outcome = found(city: City, paws: Int) | given_up(city: City) | still_looking

pub data Card { key number: CatNumber, outcome: Outcome }
pub data CityDot { city: City, is_solid: Bool }

pub fn Card.city(self) -> City? {
  claim (result is none) == (@outcome == :still_looking)
  claim if @outcome is :found(city, _) | :given_up(city) { result == city }

  match @outcome {
    :found(city, _) | :given_up(city) => city
    :still_looking => none
  }
}

fn card_for(case: Case) -> Card {
  outcome: Outcome = match case.status {
    :solved(_) => :found(city_of(case.number), case.paws())
    :given_up => :given_up(city_of(case.number))
    :open => :still_looking
  }

  Card { number: case.number, outcome }
}

// A card with no city goes past the South Pole, since a place among the others would be a clue.
fn Card.degrees_south(self) -> Int {
  if @city() is some(city) { -city.latitude } else { 91 }
}

// The page takes an answer only after a snapshot, so a cat that's been found has been begun.
spec fn is_begun(case: Case) -> Bool { case.snapshots.size > 0 or case.status != :open }

spec fn is_true_of(card: Card, case: Case) -> Bool {
  card.number == case.number and match card.outcome {
    :found(city, paws) =>
      case.status is :solved(_) and city == city_of(case.number) and paws == case.paws()
    :given_up(city) => case.status == :given_up and city == city_of(case.number)
    :still_looking => case.status == :open
  }
}

// Where a card with no city goes depends on its number alone.
spec fn comes_before(first: Card, second: Card) -> Bool {
  match (first.city(), second.city()) {
    (some(a), some(b)) =>
      a.latitude > b.latitude or (a.latitude == b.latitude and first.number < second.number)
    (some(_), none) => true
    (none, some(_)) => false
    (none, none) => first.number < second.number
  }
}

pub fn cards_of(book: Casebook) -> List<Card> {
  // Every cat that's been begun has exactly one card, and no other cat has any.
  claim every case in book.cases {
    if is_begun(case) {
      any card in result { is_true_of(card, case) }
    }
  }

  claim every card in result {
    any case in book.cases { is_begun(case) and is_true_of(card, case) }
  }

  claim every later in 0..result.size {
    every earlier in 0..later { result[earlier].number != result[later].number }
  }

  claim every later in 0..result.size {
    every earlier in 0..later { comes_before(result[earlier], result[later]) }
  }

  // No card tells where a cat lives while its case is open.
  claim every card in result {
    if book.case_for(card.number).is_open() { card.city() is none }
  }

  book.cases
    .filter(case => not case.snapshots.is_empty() or not case.is_open())
    .map(case => card_for(case))
    .sorted_by(card => (card.degrees_south(), card.number))
}

pub fn dots_of(cards: [Card]) -> List<CityDot> {
  claim every city: City {
    (any dot in result { dot.city == city }) == (any card in cards { card.city() == city })
  }

  claim every dot in result {
    dot.is_solid == any card in cards { card.outcome is :found(city, _) and city == dot.city }
  }

  City.all.filter(city => cards.any(card => card.city() == city)).map(city => CityDot {
    city,
    is_solid: cards.any(card => card.outcome is :found(it, _) and it == city),
  })
}
