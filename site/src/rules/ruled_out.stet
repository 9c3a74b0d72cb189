// Which homes the player's clues have ruled out, though they may fit the marks.
import ./calendar { Minute }
import ./case { Case }
import ./fit { Candidate }
import ./room { nap_at }
import ./sun { Home }
import ./track { is_same_answer }

// This gives the floor's 400 by 320 cm and the 25 cm afresh, so that a slip in the code's constants
// can't pass unnoticed.
spec fn naps_25_cm_from_every_wall(model: Home, minute: Minute) -> Bool {
  cat = nap_at(model, minute) else return false
  cat.x + 200 >= 25 and 200 - cat.x >= 25 and cat.y >= 25 and 320 - cat.y >= 25
}

// Whether a snapshot of the home at this time would rule the model out.
pub spec fn rules_out(home: Home, minute: Minute, model: Home) -> Bool {
  nap_at(home, minute) is none and naps_25_cm_from_every_wall(model, minute)
}

pub spec fn is_ruled_out_by_snapshot(home: Home, case: Case, model: Home) -> Bool {
  any snapshot in case.snapshots { rules_out(home, snapshot.minute, model) }
}

spec fn is_ruled_out(model: Home, case: Case) -> Bool {
  any paid in case.wrong_answers { is_same_answer(paid, model) }
}

// The candidates that the chart shows, in the order that they came.
pub fn still_possible(found: [Candidate], case: Case) -> List<Candidate> {
  claim result == found.filter(it => not is_ruled_out(it.home, case))

  found.filter(it => not case.has_refused(it.home))
}

// The chart shows each home that fits the marks, unless a snapshot or a wrong answer rules it out.
pub proof fn chart_heeds_the_clues(home: Home, case: Case, found: [Candidate]) {
  spec shown = still_possible(found, case)
  claim every it in found {
    shown.has(it)
      == not (case.has_refused(it.home) or is_ruled_out_by_snapshot(home, case, it.home))
  }
}
