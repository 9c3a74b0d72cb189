// What the player should do next.
import ./calendar { Minute }
import ./case { Case }
import ./fit { is_snug, marks_of }
import ./room { nap_at }
import ./sun { Home }
import ./track { telling_minute }

pub type Advice =
  | ask_first
  | try_another_time
  | mark_cat(Minute)
  | move_mark(Minute)
  | ask_second
  | turn_dials
  | answer
  | refused_for_marks
  | refused_for_nap(Minute)
  | refused_at(Minute)

// This tells no more of the real home than the player has paid for, by snapshots or wrong answers.
pub fn advise(home: Home, case: Case, model: Home) -> Advice {
  claim if result is :refused_at(_) | :refused_for_nap(_) { case.wrong_answers.has(model) }

  for snapshot in reverse case.snapshots {
    cat = nap_at(home, snapshot.minute) else continue
    if snapshot.mark is none { return :mark_cat(snapshot.minute) }
    if snapshot.mark != cat { return :move_mark(snapshot.minute) }
  }

  marks = marks_of(case.snapshots)
  if case.wrong_answers.has(model) and telling_minute(home, model) is some(minute) {
    if not is_snug(model, marks) { return :refused_for_marks }
    return if nap_at(home, minute) is none { :refused_for_nap(minute) } else { :refused_at(minute) }
  }

  match marks.size {
    0 => if case.snapshots.is_empty() { :ask_first } else { :try_another_time }
    1 => :ask_second
    else => if is_snug(model, marks) { :answer } else { :turn_dials }
  }
}
