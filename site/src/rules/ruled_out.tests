import ./case { Case }
import ./deal { deal }
import ./fit { candidates, marks_of }
import ./room { nap_at }

test "a snapshot that isn't marked yet leaves the whole chart as it was" {
  home = deal(1).home
  var case = Case(1)
  case.ask(0)
  case.mark(0, nap_at(home, 0) else panic("the cat is out"))
  before = candidates(marks_of(case.snapshots))
  case.ask(60)
  expect still_possible(candidates(marks_of(case.snapshots)), case, empty_minutes(home, case))
    == before
  expect before.any(it => it.home == home)
}
