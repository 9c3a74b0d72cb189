// How well a model fits the player's marks. Nothing here can see the real home.
import json { Json }
import ./calendar { Minute }
import ./case { Snapshot }
import ./room { Spot, beam_at }
import ./sun { Home }

// A model whose cat is within this many centimeters of a mark is said to be on it.
pub const snug = 3

// A snapshot shows the floor at a slant, so the cat hides more of it than it lies on.
const cat_radius = 45.0

pub data Mark is Json { minute: Minute, spot: Spot }

pub fn marks_of(snapshots: [Snapshot]) -> List<Mark> {
  claim result.size == snapshots.count(snapshot => snapshot.mark is not none)
  claim every it: Mark {
    result.has(it) == snapshots.has(Snapshot { minute: it.minute, mark: it.spot })
  }

  snapshots.filter_map(snapshot => Mark { minute: snapshot.minute, spot: try snapshot.mark })
}

// A mark that's made anywhere on the cat goes to its middle, so that a steady hand isn't needed.
pub fn settled(pointed_at: Spot, cat: Spot) -> Spot {
  if pointed_at.distance(cat) <= cat_radius { cat } else { pointed_at }
}

// How many centimeters the model's beam is from the mark. It's none if the model's sun is down.
pub fn gap(model: Home, mark: Mark) -> Int? {
  (try beam_at(model, mark.minute)).distance(mark.spot).round().to_int()
}

spec fn is_within(model: Home, marks: [Mark], centimeters: Int) -> Bool {
  every mark in marks { gap(model, mark) is some(length) and length <= centimeters }
}

pub fn widest_gap(model: Home, marks: [Mark]) -> Int? {
  claim (result is none) == any mark in marks { gap(model, mark) is none }
  claim if result is some(most) {
    is_within(model, marks, most) and (most == 0 or any mark in marks { gap(model, mark) == most })
  }

  var widest = 0
  for mark in marks { widest = max(widest, try gap(model, mark)) }
  widest
}

pub fn is_snug(model: Home, marks: [Mark]) -> Bool {
  // This gives the 3 cm afresh, so that a slip in `snug` can't pass unnoticed.
  claim result == is_within(model, marks, 3)

  widest_gap(model, marks) is some(widest) and widest <= snug
}

// A home to try, and how many centimeters it is from the marks at worst.
pub data Candidate { home: Home, gap: Int }
