import ./case { Case }
import ./deal { deal }
import ./room { Spot, nap_at }
import ./sun { Home }

test "a mark that's off the cat is pointed out, even in an earlier snapshot" {
  home = deal(1).home
  var case = Case(1)
  case.ask(120)
  case.mark(120, Spot { x: 100, y: 200 })
  case.ask(400)
  expect advise(home, case, home) == :move_mark(120)
}

test "a near miss is always given a reason, and a time to look is one when the cat is in" {
  puzzle = deal(1)
  var extra_naps = 0
  for latitude in 30..48 {
    for day in 235..280 {
      model = Home { latitude, day, facing: 187 }
      var case = Case(1)
      case.answer(puzzle, model)
      if not case.is_open() { continue }
      match advise(puzzle.home, case, model) {
        :refused_at(minute) => expect nap_at(puzzle.home, minute) is not none
        :refused_for_nap(minute) => {
          expect nap_at(model, minute) is not none and nap_at(puzzle.home, minute) is none
          extra_naps += 1
        }
        else => panic("no reason was given")
      }
    }
  }

  expect extra_naps > 0
}
