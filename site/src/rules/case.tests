import json
import ./deal { deal }
import ./room { Spot }
import ./sun { Home }

const lisbon = Home { latitude: 39, day: 256, facing: 187 }
const nowhere = Home { latitude: 0, day: 0, facing: 0 }

test "each snapshot, wrong answer and use of the chart is a clue, but only the first time" {
  var case = Case(1)
  for _ in 0..2 {
    case.ask(0)
    case.ask(90)
    case.answer(deal(1), nowhere)
    case.use_chart()
    expect case.clues() == 4 and case.paws() == 0
  }

  case.answer(deal(1), lisbon)
  expect case.clues() == 4 and case.paws() == 2
}

expect paws_for(2) == 3 and paws_for(3) == 2 and paws_for(5) == 1

test "a mark belongs to its own snapshot, and a second one moves it" {
  var case = Case(1)
  case.ask(0)
  case.ask(90)
  case.mark(90, Spot { x: 1, y: 20 })
  case.mark(90, Spot { x: 3, y: 40 })
  case.mark(45, Spot { x: 5, y: 60 })
  expect case.snapshots.map(snapshot => snapshot.mark) == [none, Spot { x: 3, y: 40 }]
}

test "a player who has given up can't then win with the answer that they were shown" {
  var case = Case(1)
  case.give_up()
  case.answer(deal(1), lisbon)
  expect case.status == :given_up and case.paws() == 0
}

test "a saved case reads back the same" (case: Case) {
  expect json.try_decode<Case>(json.encode(case)) == case
}
