// Every case that the player has begun, in the order that they began them.
import json { Json }
import ./calendar { Minute }
import ./case { Case }
import ./deal { CatNumber, cat_count }

// Other files can't write `cases`, so every move goes through `change`.
pub type Casebook { pub readonly cases: List<Case> = [] }
  // No cat has two cases.
  // allow(slow-guard): Each case is played by hand, and there can only be 999.
  claim every later in 0..@cases.size {
    every earlier in 0..later { @cases[earlier].number != @cases[later].number }
  }

pub Casebook is Json

pub fn Casebook.new() -> Casebook { Casebook {} }

pub fn Casebook.case_for(self, number: CatNumber) -> Case {
  claim result.number == number
  claim if any case in @cases { case.number == number } {
    @cases.has(result)
  } else {
    result == Case(number)
  }

  @cases.first_where(it => it.number == number) else Case(number)
}

pub fn Casebook.change(edit self, number: CatNumber, make_change: fn(edit Case)) {
  // A move on one cat leaves every other cat's case as it was, and its own too if that's over.
  claim every cat: CatNumber {
    if cat != number or not (old self).case_for(cat).is_open() {
      @case_for(cat) == (old self).case_for(cat)
    }
  }

  // No case is lost or moved, and a new one goes last.
  claim @cases.size
    == old @cases.size + (if any case in old @cases { case.number == number } { 0 } else { 1 })
  claim every index, was in old @cases { @cases[index].number == was.number }

  index = @cases.find_where(it => it.number == number) else @cases.size
  if index == @cases.size { @cases.push(Case(number)) }
  make_change(edit @cases[index])
}

// The claims on `change` can't say what its closure does, and would hold if it lost every move.
// This proves, with a snapshot as the move, that the move is made to that cat's case and kept.
pub fn keeps_the_move(edit book: Casebook, number: CatNumber, minute: Minute) -> Bool {
  claim result

  var expected = book.case_for(number)
  expected.ask(minute)
  book.change(number, it => it.ask(minute))
  book.case_for(number) == expected
}

// The next cat whose home hasn't been revealed. The numbers start over after the last.
pub fn Casebook.cat_after(self, number: CatNumber) -> CatNumber {
  claim @case_for(result).is_open() or every cat: CatNumber { not @case_for(cat).is_open() }

  for step in 0..cat_count {
    invariant every cat: CatNumber {
      if number < cat <= number + step or cat + cat_count <= number + step {
        not @case_for(cat).is_open()
      }
    }

    next = (number + step) % cat_count + 1
    if @case_for(next).is_open() { return next }
  }

  number % cat_count + 1
}

pub fn Casebook.cat_to_resume(self) -> CatNumber {
  claim @case_for(result).is_open() or every cat: CatNumber { not @case_for(cat).is_open() }

  // No new cat is offered while a case that the player has begun is still open.
  claim if any case in @cases { case.is_open() } {
    any case in @cases { case.number == result and case.is_open() }
  }

  if @cases.last_where(it => it.is_open()) is some(unfinished) { return unfinished.number }
  latest = @cases.last() else return 1
  @cat_after(latest.number)
}

test "a player resumes an open case, and skips those that are over" {
  var book = Casebook()
  expect book.cat_to_resume() == 1
  book.change(8, it => it.give_up())
  book.change(7, it => it.ask(0))
  expect book.cat_to_resume() == 7
  book.change(7, it => it.give_up())
  expect book.cases.size == 2 and book.cat_to_resume() == 9
  expect book.cat_after(cat_count) == 1
}

test "the last open cat is found from anywhere, and after that the numbers just go round" {
  var book = Casebook()
  for number in 1..=cat_count {
    if number != 5 { book.change(number, it => it.give_up()) }
  }

  expect book.cat_after(4) == 5 and book.cat_after(5) == 5 and book.cat_after(6) == 5
  book.change(5, it => it.give_up())
  expect book.cat_after(5) == 6 and book.cat_after(cat_count) == 1
}
