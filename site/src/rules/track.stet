// A day's track is where the cat lies at each minute. An answer is judged by its track alone.
import ./calendar { Minute, days_from_solstice, twin_day }
import ./room { Spot, beam_at, elbow_room, nap_at, tile }
import ./sun { Home }

// Two cats that are this close are lying on top of each other.
pub const tolerance = tile / 4

pub data Nap { minute: Minute, spot: Spot }

pub fn track_of(home: Home) -> List<Nap> {
  claim every nap in result { nap_at(home, nap.minute) == nap.spot }
  claim every minute in -720..720 {
    if nap_at(home, minute) is some(spot) { result.has(Nap { minute, spot }) }
  }

  claim every index in 1..result.size { result[index - 1].minute < result[index].minute }

  var naps = List<Nap>()
  for minute in -720..720 {
    if nap_at(home, minute) is some(spot) { naps.push(Nap { minute, spot }) }
  }

  naps
}

spec fn is_unbroken(naps: [Nap]) -> Bool {
  naps.size > 0 and every index, nap in naps { nap.minute == naps[0].minute + index }
}

// The track, cut wherever the cat leaves. A high noon sun can break a day's naps in two.
pub fn stretches_of(home: Home) -> List<List<Nap>> {
  claim result.flat_map(stretch => stretch) == track_of(home)
  claim every stretch in result { is_unbroken(stretch) }

  track = track_of(home)
  var stretches = List<List<Nap>>(), previous: Minute? = none
  for done, nap in track {
    invariant stretches.flat_map(stretch => stretch) == track[..done]
    invariant every stretch in stretches { is_unbroken(stretch) }
    invariant previous == stretches.last()?.last()?.minute

    if previous != nap.minute - 1 { stretches.push([]) }
    stretches[stretches.size - 1].push(nap)
    previous = nap.minute
  }

  stretches
}

pub fn are_close(a: Spot?, b: Spot?) -> Bool {
  a is some(one) and b is some(other) and one.squared_distance(other) <= tolerance * tolerance
}

// This compares the beams and not the cats. Otherwise a near twin would be refused because its cat
// got up a minute sooner.
pub fn agree_at(a: Home, b: Home, minute: Minute) -> Bool {
  are_both_out = nap_at(a, minute) is none and nap_at(b, minute) is none
  are_both_out or are_close(beam_at(a, minute), beam_at(b, minute))
}

pub fn is_same_track(a: Home, b: Home) -> Bool {
  claim result == every minute in -720..720 { agree_at(a, b, minute) }

  for minute in -720..720 {
    if not agree_at(a, b, minute) { return false }
  }

  true
}

// Whether the cat is so far from the walls that any home with the same track has it in too.
pub fn is_in_plain_view(home: Home, minute: Minute) -> Bool {
  nap_at(home, minute) is some(cat) and cat.is_inside(elbow_room + tolerance)
}

// Of two times at which an answer is wrong, the worse tells more, and the earlier wins a tie.
spec fn tells_as_much(home: Home, answer: Home, time: Minute, other: Minute) -> Bool {
  (error, other_error) = (error_at(home, answer, time), error_at(home, answer, other))
  agree_at(home, answer, other) or error > other_error or (error == other_error and time <= other)
}

// The time of the snapshot that would best show what's wrong with an answer.
pub fn telling_minute(home: Home, answer: Home) -> Minute? {
  claim (result is none) == is_same_track(home, answer)
  claim if result is some(found) { not agree_at(home, answer, found) }
  claim if result is some(found) {
    every minute in -720..720 { tells_as_much(home, answer, found, minute) }
  }

  var worst: Minute? = none
  for minute in -720..720 {
    invariant (worst is none) == every earlier in -720..minute { agree_at(home, answer, earlier) }
    invariant if worst is some(found) {
      found < minute
        and every earlier in -720..minute { tells_as_much(home, answer, found, earlier) }
    }

    if agree_at(home, answer, minute) { continue }
    if worst is some(other) and error_at(home, answer, other) >= error_at(home, answer, minute) {
      continue
    }

    worst = minute
  }

  worst
}

// A snapshot with no cat has nothing to mark, so it counts for least.
fn error_at(home: Home, answer: Home, minute: Minute) -> Int {
  cat = nap_at(home, minute) else return 0
  beam = beam_at(answer, minute) else return Int.max_value()
  cat.squared_distance(beam)
}

// Nobody loses with the true answer, or with the other date that no snapshot could tell from it.
pub proof fn right_answers_pass(home: Home) {
  claim is_same_track(home, home)
  claim is_same_track(home, Home { ..home, day: twin_day(home.day) })
}

// Whether two answers differ at most in which side of the solstice they're on.
pub spec fn is_same_answer(a: Home, b: Home) -> Bool {
  a.latitude == b.latitude
    and a.facing == b.facing
    and days_from_solstice(a.day) == days_from_solstice(b.day)
}

pub proof fn twins_are_refused_alike(home: Home, answer: Home, twin: Home) {
  require is_same_answer(answer, twin)
  claim telling_minute(home, answer) == telling_minute(home, twin)

  prove every minute: Minute { beam_at(answer, minute) == beam_at(twin, minute) }
  prove every minute: Minute {
    agree_at(home, answer, minute) == agree_at(home, twin, minute)
  }
}

// This says "within 10 cm" afresh, so that a slip in `are_close` can't pass unnoticed.
spec fn is_within_10_cm(cat: Spot, beam: Spot?) -> Bool {
  beam is some(it) and (cat.x - it.x) * (cat.x - it.x) + (cat.y - it.y) * (cat.y - it.y) <= 100
}

// Whether, if the first room has a cat at this time, the second room's beam is on it.
spec fn keeps_up(first: Home, second: Home, minute: Minute) -> Bool {
  cat = nap_at(first, minute) else return true
  is_within_10_cm(cat, beam_at(second, minute))
}

// At the time that's picked to explain a wrong answer, a snapshot would show it to be over 10 cm
// out.
pub proof fn hints_are_true(home: Home, answer: Home) {
  claim if telling_minute(home, answer) is some(minute) {
    not (keeps_up(home, answer, minute) and keeps_up(answer, home, minute))
  }
}

// An answer is accepted just when no snapshot of either cat could show it to be over 10 cm out.
pub proof fn judging_is_fair(home: Home, answer: Home) {
  claim is_same_track(home, answer) == every minute in -720..720 {
    keeps_up(home, answer, minute) and keeps_up(answer, home, minute)
  }
}
