// The list of the cats that the player has begun, and the pins on its map.
import ./case { Case }
import ./casebook { Casebook }
import ./cities { City }
import ./deal { CatNumber, city_of }

// A city would give away the latitude, so there's no room for one while the case is open.
pub type Outcome = found(city: City, paws: Int) | given_up(city: City) | still_looking

pub data Card { key number: CatNumber, outcome: Outcome }
pub data MapPin { city: City, is_solid: Bool }

pub fn Card.city(self) -> City? {
  match @outcome {
    :found(city, _) | :given_up(city) => city
    :still_looking => none
  }
}

fn card_for(case: Case) -> Card {
  outcome: Outcome = match case.status {
    :solved(_) => :found(city_of(case.number), case.paws())
    :given_up => :given_up(city_of(case.number))
    :open => :still_looking
  }

  Card { number: case.number, outcome }
}

// A card with no city goes past the South Pole, since a place among the others would be a clue.
fn Card.degrees_south(self) -> Int {
  if @city() is some(city) { -city.latitude } else { 91 }
}

pub fn cards_of(book: Casebook) -> List<Card> {
  book.cases
    .filter(case => not case.snapshots.is_empty() or not case.is_open())
    .map(case => card_for(case))
    .sorted_by(card => (card.degrees_south(), card.number))
}

pub fn pins_of(cards: [Card]) -> List<MapPin> {
  var pins = List<MapPin>()
  for city in City.all {
    if cards.any(card => card.city() == city) {
      is_solid = cards.any(card => card.city() == city and card.outcome is :found(_, _))
      pins.push(MapPin { city, is_solid })
    }
  }

  pins
}
