// Every case that the player has begun, in the order that they began them.
import json { Json }
import ./case { Case }
import ./deal { CatNumber, cat_count }

pub data Casebook is Json { cases: List<Case> = [] }

pub fn Casebook.case_for(self, number: CatNumber) -> Case {
  claim result.number == number

  @cases.first_where(it => it.number == number) else Case(number)
}

pub fn Casebook.change(edit self, number: CatNumber, make_change: fn(edit Case)) {
  index = @cases.find_where(it => it.number == number) else @cases.size
  if index == @cases.size { @cases.push(Case(number)) }
  make_change(edit @cases[index])
}

// The next cat whose home hasn't been revealed. The numbers start over after the last.
pub fn Casebook.cat_after(self, number: CatNumber) -> CatNumber {
  for step in 0..cat_count {
    next = (number + step) % cat_count + 1
    if @case_for(next).is_open() { return next }
  }

  number % cat_count + 1
}

pub fn Casebook.cat_to_resume(self) -> CatNumber {
  latest = @cases.last() else return 1
  if latest.is_open() { latest.number } else { @cat_after(latest.number) }
}

test "a player resumes an open case, and skips those that are over" {
  var book = Casebook {}
  expect book.cat_to_resume() == 1
  book.change(8, it => it.give_up())
  book.change(7, it => it.ask(0))
  expect book.cat_to_resume() == 7
  book.change(7, it => it.give_up())
  expect book.cases.size == 2 and book.cat_to_resume() == 9
  expect book.cat_after(cat_count) == 1
}
