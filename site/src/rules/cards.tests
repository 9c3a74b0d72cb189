import ./casebook { Casebook }
import ./deal { CatNumber, deal }
import ./room { Spot }

type Move = ask | mark | find | give_up

// Cats 1, 60 and 119 share a city, and so do 2 and 61. Cat 42 is on the equator.
const cats: List<CatNumber> = [1, 2, 3, 7, 42, 60, 61, 119, 999]
const puzzles = cats.map(number => deal(number))

fn play(moves: [(u8, Move)]) -> Casebook {
  var book = Casebook()
  for (pick, move) in moves {
    puzzle = puzzles[Int(pick) % puzzles.size]
    book.change(puzzle.number, case => match move {
      :ask => case.ask(0)
      :mark => case.mark(0, Spot { x: 0, y: 50 })
      :find => {
        case.ask(puzzle.tip)
        case.answer(puzzle, puzzle.home)
      }
      :give_up => case.give_up()
    })
  }

  book
}

// This goes by the moves and not by the casebook, and walks down the map in place of sorting.
fn slow_cards(moves: [(u8, Move)]) -> List<Card> {
  var placed = List<Card>(), unplaced = List<Card>()
  for latitude in reverse -90..=90 {
    for index, puzzle in puzzles {
      if puzzle.home.latitude != latitude { continue }
      own = moves.filter(it => Int(it.0) % puzzles.size == index).map(it => it.1)
      ending = own.first_where(it => it is :find | :give_up) else continue
      outcome: Outcome = if ending == :find {
        :found(puzzle.city, 3)
      } else {
        :given_up(puzzle.city)
      }

      placed.push(Card { number: puzzle.number, outcome })
    }
  }

  for index, number in cats {
    has_asked = moves.any(it => Int(it.0) % cats.size == index and it.1 == :ask)
    if has_asked and not placed.any(it => it.number == number) {
      unplaced.push(Card { number, outcome: :still_looking })
    }
  }

  placed + unplaced
}

test "the cards match a slow model, whatever the moves and their order" (moves: List<(u8, Move)>) {
  expect cards_of(play(moves)) == slow_cards(moves)
}

test "a case with nothing in it has no card" {
  var book = Casebook()
  expect cards_of(book).is_empty()

  // A tab that missed the clearing of the save can leave such a case.
  book.change(1, it => it.mark(0, Spot { x: 0, y: 50 }))
  expect book.cases.size == 1 and cards_of(book).is_empty()
}

test "a city has one dot, which is solid whichever of its cats was found" {
  (first, second, is_solid) = each(
    (Move.find, Move.give_up, true),
    (Move.give_up, Move.find, true),
    (Move.give_up, Move.give_up, false),
    (Move.ask, Move.give_up, false),
  )

  // These are cats 1 and 60, in Lisbon, and cat 2, whose Darwin is still a secret.
  cards = cards_of(play([(0, first), (5, second), (1, :ask)]))
  expect dots_of(cards) == [CityDot { city: :lisbon, is_solid }]
}
