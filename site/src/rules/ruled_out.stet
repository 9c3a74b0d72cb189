// Which homes the player's clues have ruled out, though they may fit the marks.
import ./calendar { Minute }
import ./case { Case }
import ./room { nap_at }
import ./sun { Home }
import ./track { is_in_plain_view, is_same_answer, is_same_track }

// The times of the snapshots that have no cat. The rest of this file's code can't see the home.
pub fn empty_minutes(home: Home, case: Case) -> List<Minute> {
  claim every minute: Minute {
    result.has(minute) == (case.has_snapshot(minute) and nap_at(home, minute) is none)
  }

  case.snapshots.map(snapshot => snapshot.minute).filter(minute => nap_at(home, minute) is none)
}

// The earliest of those times at which the model has a cat. One that's near a wall doesn't count,
// since a right answer can have a cat there.
pub fn extra_nap(model: Home, empty: [Minute]) -> Minute? {
  claim (result is none) == every minute in empty { not naps_25_cm_from_every_wall(model, minute) }
  claim if result is some(first) {
    empty.has(first) and naps_25_cm_from_every_wall(model, first) and every minute in empty {
      minute >= first or not naps_25_cm_from_every_wall(model, minute)
    }
  }

  empty.filter(minute => is_in_plain_view(model, minute)).min()
}

// This gives the floor's 400 by 320 cm and the 25 cm afresh, so that a slip in the code's constants
// can't pass unnoticed.
spec fn naps_25_cm_from_every_wall(model: Home, minute: Minute) -> Bool {
  cat = nap_at(model, minute) else return false
  cat.x + 200 >= 25 and 200 - cat.x >= 25 and cat.y >= 25 and 320 - cat.y >= 25
}

// Whether a snapshot of the home at this time would rule the model out.
pub spec fn rules_out(home: Home, minute: Minute, model: Home) -> Bool {
  nap_at(home, minute) is none and naps_25_cm_from_every_wall(model, minute)
}

pub spec fn is_ruled_out_by_snapshot(home: Home, case: Case, model: Home) -> Bool {
  any snapshot in case.snapshots { rules_out(home, snapshot.minute, model) }
}

pub spec fn is_ruled_out(home: Home, case: Case, model: Home) -> Bool {
  is_ruled_out_by_snapshot(home, case, model)
    or any paid in case.wrong_answers { is_same_answer(paid, model) }
}

// On the chart a date stands for its twin too, so the two have to be ruled out together.
pub proof fn twins_are_ruled_out_together(home: Home, case: Case, model: Home, twin: Home) {
  require is_same_answer(model, twin)
  claim is_ruled_out(home, case, model) == is_ruled_out(home, case, twin)
}

// No snapshot and no wrong answer ever rules out an answer that would be accepted.
pub proof fn right_answers_stay_possible(home: Home, case: Case, answer: Home) {
  require is_same_track(home, answer)
  require every paid in case.wrong_answers { not is_same_track(home, paid) }
  claim extra_nap(answer, empty_minutes(home, case)) is none and not case.has_refused(answer)
}
