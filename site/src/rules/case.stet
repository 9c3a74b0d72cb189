// A case is all that the player has done to find one cat.
import json { Json }
import ./calendar { Minute, twin_day }
import ./deal { CatNumber, Puzzle }
import ./room { Spot }
import ./sun { Home }
import ./track { is_same_answer, is_same_track }

// A snapshot keeps only its time. What it shows comes from `nap_at`, as the model room does.
pub data Snapshot is Json { key minute: Minute, mark: Spot? = none }

pub type Status = open | solved(Home) | given_up
pub Status is Json

pub type Case {
  pub readonly number: CatNumber,
  pub readonly snapshots: List<Snapshot> = [],
  pub readonly wrong_answers: List<Home> = [],
  pub readonly has_used_chart: Bool = false,
  pub readonly status: Status = :open,
}
  // Nobody is charged twice for the same snapshot.
  // allow(slow-guard): Snapshots are asked for by hand, so there are only a few.
  claim every later in 0..@snapshots.size {
    every earlier in 0..later { @snapshots[earlier].minute != @snapshots[later].minute }
  }
  // No move changes a case that's over, gives a clue back or changes whose case it is. That goes
  // for a move that's added later too.
  claim every method {
    (old @status == :open or identical(self, old self))
      and @clues() >= old @clues()
      and @number == old @number
  }
  // Nobody pays again for a wrong answer or its twin. This is about moves and not about the list,
  // since an old save may have paid for both.
  claim every method {
    every later in old @wrong_answers.size..@wrong_answers.size {
      every earlier in 0..later {
        not is_same_answer(@wrong_answers[earlier], @wrong_answers[later])
      }
    }
  }

pub Case is Json

pub fn Case.new(number: CatNumber) -> Case {
  claim result.number == number and result.status == :open and result.clues() == 0

  Case { number }
}

pub fn Case.is_open(self) -> Bool {
  claim result == (@status == :open)

  @status is :open
}

pub fn Case.has_snapshot(self, minute: Minute) -> Bool {
  claim result == any snapshot in @snapshots { snapshot.minute == minute }

  @snapshots.any(snapshot => snapshot.minute == minute)
}

// A wrong answer's twin date has exactly the same track, so it's been refused too.
pub fn Case.has_refused(self, answer: Home) -> Bool {
  claim result == any paid in @wrong_answers { is_same_answer(paid, answer) }

  @wrong_answers.has(answer) or @wrong_answers.has(Home { ..answer, day: twin_day(answer.day) })
}

// This is the score, and fewer is better.
pub fn Case.clues(self) -> Int {
  @snapshots.size + @wrong_answers.size + (if @has_used_chart { 1 } else { 0 })
}

pub fn Case.paws(self) -> Int {
  claim result
    == if @status is not :solved(_) {
      0
    } else if @clues() <= 2 {
      3
    } else if @clues() <= 4 {
      2
    } else {
      1
    }

  if @status is :solved(_) { paws_for(@clues()) } else { 0 }
}

// A snapshot gives two measurements and there are three dials, so two is the fewest without luck.
table paws_for(clues: Int) -> Int {
  0..=2 => 3
  3..=4 => 2
  else  => 1
}

pub fn Case.ask(edit self, minute: Minute) {
  claim if old @is_open() and not old @has_snapshot(minute) {
    @snapshots == old @snapshots + [Snapshot { minute }] and @clues() == old @clues() + 1
  } else {
    identical(self, old self)
  }

  claim identical(self, Case { ..old self, snapshots: @snapshots })

  if @is_open() and not @has_snapshot(minute) { @snapshots.push(Snapshot { minute }) }
}

pub fn Case.mark(edit self, minute: Minute, spot: Spot) {
  claim @clues() == old @clues()
  claim identical(self, Case { ..old self, snapshots: @snapshots })
  claim @snapshots.size == old @snapshots.size
  claim every index, was in old @snapshots {
    @snapshots[index]
      == if old @is_open() and was.minute == minute { Snapshot { minute, mark: spot } } else { was }
  }

  index = @snapshots.find_where(snapshot => snapshot.minute == minute) else return
  if @is_open() { @snapshots[index].mark = spot }
}

pub fn Case.answer(edit self, puzzle: Puzzle, answer: Home) {
  require puzzle.number == @number
  claim if old @is_open() {
    @status == if is_same_track(puzzle.home, answer) { Status.solved(answer) } else { Status.open }
  }

  claim if @is_open() { @has_refused(answer) }
  claim @clues() == old @clues() + (if @is_open() and not old @has_refused(answer) { 1 } else { 0 })
  claim identical(self, Case { ..old self, wrong_answers: @wrong_answers, status: @status })
  claim @wrong_answers == old @wrong_answers or @wrong_answers == old @wrong_answers + [answer]

  if not @is_open() { return }
  if is_same_track(puzzle.home, answer) {
    @status = :solved(answer)
  } else if not @has_refused(answer) {
    @wrong_answers.push(answer)
  }
}

pub fn Case.use_chart(edit self) {
  claim if old @is_open() { identical(self, Case { ..old self, has_used_chart: true }) }
  claim @clues() == old @clues() + (if old @is_open() and not old @has_used_chart { 1 } else { 0 })

  if @is_open() { @has_used_chart = true }
}

pub fn Case.give_up(edit self) {
  claim if old @is_open() { identical(self, Case { ..old self, status: :given_up }) }

  if @is_open() { @status = :given_up }
}
