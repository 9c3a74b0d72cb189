// What the player should do next.
import ./calendar { Minute }
import ./case { Case, Snapshot }
import ./fit { is_snug, marks_of }
import ./room { beam_at, nap_at }
import ./ruled_out { empty_minutes, extra_nap, is_ruled_out_by_snapshot, rules_out }
import ./sun { Home }
import ./track { agree_at, is_same_answer, is_same_track, telling_minute, twins_are_refused_alike }

pub type Advice =
  | ask_first
  | try_another_time
  | mark_cat(Minute)
  | move_mark(Minute)
  | ask_second
  | turn_dials
  | ruled_out_at(Minute)
  | answer
  | refused_for_marks
  | refused_for_nap(Minute)
  | refused_at(Minute)

// Whether the snapshot has a cat, and no mark on it.
spec fn needs_marking(home: Home, snapshot: Snapshot) -> Bool {
  nap_at(home, snapshot.minute) is some(cat) and snapshot.mark != cat
}

spec fn reminder_for(snapshot: Snapshot) -> Advice {
  if snapshot.mark is none { :mark_cat(snapshot.minute) } else { :move_mark(snapshot.minute) }
}

spec fn is_always_out(home: Home, case: Case) -> Bool {
  every snapshot in case.snapshots { nap_at(home, snapshot.minute) is none }
}

spec fn is_first_to_rule_out(home: Home, case: Case, model: Home, minute: Minute) -> Bool {
  case.has_snapshot(minute)
    and rules_out(home, minute, model)
    and every it in case.snapshots { it.minute >= minute or not rules_out(home, it.minute, model) }
}

// This tells no more of the real home than the player has paid for, by snapshots or wrong answers.
pub fn advise(home: Home, case: Case, model: Home) -> Advice {
  claim if result is :refused_at(_) | :refused_for_nap(_) { case.has_refused(model) }

  // A missing or stray mark is pointed out first. After that, a wrong answer always gets a reason.
  spec unmarked = case.snapshots.last_where(it => needs_marking(home, it))
  claim if unmarked is some(it) { result == reminder_for(it) }
  claim (result is :refused_for_marks | :refused_for_nap(_) | :refused_at(_))
    == (unmarked is none and case.has_refused(model) and not is_same_track(home, model))

  // Whatever the coach says is true.
  spec mark_count = marks_of(case.snapshots).size
  spec fits = is_snug(model, marks_of(case.snapshots))
  claim match result {
    :ask_first => case.snapshots.is_empty()
    :try_another_time => case.snapshots.size > 0 and is_always_out(home, case)
    :mark_cat(_) | :move_mark(_) => unmarked is not none
    :ask_second => mark_count == 1
    :turn_dials => mark_count >= 2 and not fits
    :ruled_out_at(at) => mark_count >= 2 and fits and is_first_to_rule_out(home, case, model, at)
    :answer => mark_count >= 2 and fits and not is_ruled_out_by_snapshot(home, case, model)
    :refused_for_marks => not fits
    :refused_for_nap(at) => fits and nap_at(home, at) is none and nap_at(model, at) is not none
    :refused_at(at) => fits and nap_at(home, at) is not none and not agree_at(home, model, at)
  }

  claim if result is :ask_first | :try_another_time { mark_count == 0 }
  claim if result is :refused_at(at) | :refused_for_nap(at) { telling_minute(home, model) == at }

  for snapshot in reverse case.snapshots {
    cat = nap_at(home, snapshot.minute) else continue
    if snapshot.mark is none { return :mark_cat(snapshot.minute) }
    if snapshot.mark != cat { return :move_mark(snapshot.minute) }
  }

  marks = marks_of(case.snapshots)
  if case.has_refused(model) and telling_minute(home, model) is some(minute) {
    if not is_snug(model, marks) { return :refused_for_marks }
    return if nap_at(home, minute) is none { :refused_for_nap(minute) } else { :refused_at(minute) }
  }

  match marks.size {
    0 => if case.snapshots.is_empty() { :ask_first } else { :try_another_time }
    1 => :ask_second
    _ if not is_snug(model, marks) => :turn_dials
    else => if extra_nap(model, empty_minutes(home, case)) is some(at) {
      :ruled_out_at(at)
    } else {
      :answer
    }
  }
}

// A wrong answer buys one time at which it's wrong, and whether the cat is in then.
spec fn is_refused_alike(home: Home, other: Home, answer: Home) -> Bool {
  telling_minute(home, answer) == telling_minute(other, answer)
    and (telling_minute(home, answer) is not some(minute)
      or (nap_at(home, minute) is none) == (nap_at(other, minute) is none))
}

// The coach gives nothing away: two homes that the clues can't tell apart get the same advice.
pub proof fn advice_keeps_the_secret(home: Home, other: Home, case: Case, model: Home) {
  require every it in case.snapshots { nap_at(home, it.minute) == nap_at(other, it.minute) }
  require every paid in case.wrong_answers {
    if is_same_answer(paid, model) { is_refused_alike(home, other, paid) }
  }

  claim advise(home, case, model) == advise(other, case, model)

  if case.wrong_answers.first_where(it => is_same_answer(it, model)) is some(paid) {
    twins_are_refused_alike(home, paid, model)
    twins_are_refused_alike(other, paid, model)
  }
}

// The coach never treats a date and its twin differently, even in the reason for a wrong answer.
pub proof fn twins_get_the_same_advice(home: Home, case: Case, model: Home, twin: Home) {
  require is_same_answer(model, twin)
  claim advise(home, case, model) == advise(home, case, twin)

  twins_are_refused_alike(home, model, twin)
  prove every minute: Minute { beam_at(model, minute) == beam_at(twin, minute) }
  prove every minute: Minute {
    rules_out(home, minute, model) == rules_out(home, minute, twin)
  }

  prove is_snug(model, marks_of(case.snapshots)) == is_snug(twin, marks_of(case.snapshots))
}
