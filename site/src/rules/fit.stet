// How well a model fits the player's marks. Nothing here can see the real home.
import json { Json }
import ./calendar { Day, Minute, days_in_year, june_solstice }
import ./case { Snapshot }
import ./room { Spot, beam_at }
import ./sun { Home, Latitude, max_latitude }

// A model whose cat is within this many centimeters of a mark is said to be on it.
pub const snug = 3

// A snapshot shows the floor at a slant, so the cat hides more of it than it lies on.
const cat_radius = 45.0

pub data Mark is Json { minute: Minute, spot: Spot }

pub fn marks_of(snapshots: [Snapshot]) -> List<Mark> {
  claim result.size == snapshots.count(snapshot => snapshot.mark is not none)
  claim every it: Mark {
    result.has(it) == snapshots.has(Snapshot { minute: it.minute, mark: it.spot })
  }

  snapshots.filter_map(snapshot => Mark { minute: snapshot.minute, spot: try snapshot.mark })
}

// A mark that's made anywhere on the cat goes to its middle, so that a steady hand isn't needed.
pub fn settled(pointed_at: Spot, cat: Spot) -> Spot {
  if pointed_at.distance(cat) <= cat_radius { cat } else { pointed_at }
}

// How many centimeters the model's beam is from the mark. It's none if the model's sun is down.
pub fn gap(model: Home, mark: Mark) -> Int? {
  (try beam_at(model, mark.minute)).distance(mark.spot).round().to_int()
}

spec fn is_within(model: Home, marks: [Mark], centimeters: Int) -> Bool {
  every mark in marks { gap(model, mark) is some(length) and length <= centimeters }
}

pub fn widest_gap(model: Home, marks: [Mark]) -> Int? {
  claim (result is none) == any mark in marks { gap(model, mark) is none }
  claim if result is some(most) {
    is_within(model, marks, most) and (most == 0 or any mark in marks { gap(model, mark) == most })
  }

  var widest = 0
  for mark in marks { widest = max(widest, try gap(model, mark)) }
  widest
}

pub fn is_snug(model: Home, marks: [Mark]) -> Bool {
  claim result == is_within(model, marks, 3)

  widest_gap(model, marks) is some(widest) and widest <= snug
}

// Turning the window swings every beam about the window's foot. So the best turn is the mean angle
// between the beams and their marks, with the long ones counting for more.
fn turned_to_fit(latitude: Latitude, day: Day, marks: [Mark]) -> Home? {
  var sine = 0, cosine = 0
  for mark in marks {
    beam = try beam_at(Home { latitude, day, facing: 0 }, mark.minute)
    sine += mark.spot.x * beam.y - mark.spot.y * beam.x
    cosine += mark.spot.x * beam.x + mark.spot.y * beam.y
  }

  turn = try F64(sine).atan2(F64(cosine)).to_degrees().round().to_int()
  Home { latitude, day, facing: turn.floor_mod(360) }
}

pub data Candidate { home: Home, gap: Int }

pub const widest_charted_gap = 12

spec fn belongs_on_chart(candidate: Candidate, marks: [Mark]) -> Bool {
  widest_gap(candidate.home, marks) == candidate.gap and candidate.gap <= 12
}

// Whether this latitude and day are among those found, if they come within 12 cm once turned.
spec fn is_charted(found: [Candidate], latitude: Latitude, day: Day, marks: [Mark]) -> Bool {
  home = turned_to_fit(latitude, day, marks) else return true
  widest = widest_gap(home, marks) else return true
  widest > 12 or found.has(Candidate { home, gap: widest })
}

// The homes that come near to explaining the marks, best first. Only the half year after the June
// solstice is searched, since each day in it stands for its twin too.
pub fn candidates(marks: [Mark]) -> List<Candidate> {
  claim every it in result { belongs_on_chart(it, marks) }
  claim every index in 1..result.size { result[index - 1].gap <= result[index].gap }

  // None is left out, at any latitude or on any day from 21 June to 20 December.
  claim every latitude in -70..=70 {
    every day in 171..=353 { is_charted(result, latitude, day, marks) }
  }

  var found = List<Candidate>()
  for latitude in -max_latitude..=max_latitude {
    invariant every it in found { belongs_on_chart(it, marks) }
    invariant every done in -max_latitude..latitude {
      every day in 171..=353 { is_charted(found, done, day, marks) }
    }

    for day in june_solstice..=june_solstice + days_in_year / 2 {
      invariant every done in -max_latitude..latitude {
        every it in 171..=353 { is_charted(found, done, it, marks) }
      }

      invariant every it in 171..day { is_charted(found, latitude, it, marks) }

      home = turned_to_fit(latitude, day, marks) else continue
      widest = widest_gap(home, marks) else continue
      if widest <= widest_charted_gap { found.push(Candidate { home, gap: widest }) }
    }
  }

  found.sorted_by(candidate => candidate.gap)
}
