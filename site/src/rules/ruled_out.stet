// Which homes the player's clues have ruled out, though they may fit the marks.
import ./case { Case }
import ./fit { Candidate }
import ./sun { Home }
import ./track { is_same_answer }

spec fn is_ruled_out(model: Home, case: Case) -> Bool {
  any paid in case.wrong_answers { is_same_answer(paid, model) }
}

// The candidates that the chart shows, in the order that they came.
pub fn still_possible(found: [Candidate], case: Case) -> List<Candidate> {
  claim result == found.filter(it => not is_ruled_out(it.home, case))

  found.filter(it => not case.has_refused(it.home))
}
