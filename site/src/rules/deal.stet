// Each number stands for one cat and its home, which are the same for everyone.
import random
import ./calendar { Minute, days_in_year }
import ./cities { City }
import ./room { nap_at }
import ./sun { Home }
import ./track { is_in_plain_view, is_same_track }

pub const cat_count = 999
pub const least_sunny_minutes = 4 * 60

pub type CatNumber = Int where 1 <= it <= cat_count
pub type Coat = ginger | tuxedo | silver | calico | siamese | brown | black

const names: List<Text> = [
  "Miso", "Magellan", "Biscuit", "Hypatia", "Juniper", "Kepler", "Olive", "Mercator", "Saffron",
  "Ptolemy", "Noodle", "Amelia", "Clementine", "Tycho", "Pickle", "Gnomon", "Mochi", "Atlas",
  "Pepper", "Zenith", "Marmalade", "Halley", "Fig",
]

// `tip` is a time at which the owner promises that the cat will be in.
pub type Puzzle {
  pub readonly number: CatNumber,
  pub readonly city: City,
  pub readonly home: Home,
  pub readonly tip: Minute,
}
  claim sunny_minutes(@home) >= least_sunny_minutes
  claim @home.latitude == @city.latitude
  claim is_in_plain_view(@home, @tip)

pub fn Puzzle.name(self) -> Text { name_of(@number) }
pub fn Puzzle.coat(self) -> Coat { coat_of(@number) }

// These follow from the number alone, so a list of cats needn't search for each one's sunny room.
pub fn name_of(number: CatNumber) -> Text { names[(number - 1) % names.size] }
pub fn coat_of(number: CatNumber) -> Coat { Coat.all[(number - 1) % Coat.all.size] }

// A stride that shares no factor with the number of cities visits them all before it repeats.
pub fn city_of(number: CatNumber) -> City { City.all[(number * 22 + 53) % City.all.size] }

pub fn sunny_minutes(home: Home) -> Int {
  claim result == range_list(-720, 720).count(minute => is_asleep(home, minute))

  var count = 0
  for minute in -720..720 {
    if nap_at(home, minute) is not none { count += 1 }
  }

  count
}

spec fn is_asleep(home: Home, minute: Int) -> Bool {
  -720 <= minute < 720 and nap_at(home, minute) is not none
}

// The middle one of the whole hours at which the cat is in plain view.
fn tip_for(home: Home) -> Minute? {
  claim if result is some(tip) { is_in_plain_view(home, tip) }

  var hours = List<Minute>()
  for minute in -720..720 by 60 {
    if is_in_plain_view(home, minute) { hours.push(minute) }
  }

  hours.get(hours.size / 2)
}

pub fn deal(number: CatNumber) -> Puzzle {
  claim result.number == number and sunny_minutes(result.home) >= 240
  claim result.city == city_of(number)

  city = city_of(number)
  var rng = random.new(number)
  loop {
    home = Home { latitude: city.latitude, day: rng.below(days_in_year), facing: rng.below(360) }
    if sunny_minutes(home) >= least_sunny_minutes and tip_for(home) is some(tip) {
      return Puzzle { number, city, home, tip }
    }
  }
}

// A model room in which the cat never lies down can't be a right answer.
pub proof fn dark_rooms_fail(puzzle: Puzzle, answer: Home) {
  require is_same_track(puzzle.home, answer)
  claim nap_at(answer, puzzle.tip) is not none
}
