// What's saved of one cat's model. The pin is saved with the dials, so no tab sees one without the
// other.
import json { Json }
import ./calendar { Day }
import ./case { Case, Snapshot }
import ./fit { Mark, gap, marks_of }
import ./holding { is_aimed }
import ./sun { Bearing, Home, Latitude }

// This has a Home's fields and not a Home, since that's how dials were saved before there were
// pins. `saved_mark` is the one that had the pin in it when they were saved.
pub data Setting { latitude: Latitude, day: Day, facing: Bearing, saved_mark: Mark? = none }
pub Setting is Json { saved_mark as "pin" }

pub fn Setting.new(home: Home, pinned_mark: Mark?) -> Setting {
  claim result.home() == home and result.saved_mark == pinned_mark

  Setting { latitude: home.latitude, day: home.day, facing: home.facing, saved_mark: pinned_mark }
}

pub fn Setting.home(self) -> Home { Home { latitude: @latitude, day: @day, facing: @facing } }

// The mark that shows as pinned. A case is saved apart from its dials, and another tab may have
// changed either, so the saved mark isn't taken on trust.
pub fn Setting.pinned_mark_in(self, case: Case) -> Mark? {
  claim result is none or result == @saved_mark
  claim if result is some(it) {
    case.is_open()
      and gap(@home(), it) is some(off)
      and off <= 3
      and any snapshot in case.snapshots {
        snapshot.minute == it.minute and snapshot.mark == it.spot
      }
  }

  mark = try @saved_mark
  is_marked = case.snapshots.has(Snapshot { minute: mark.minute, mark: mark.spot })
  if case.is_open() and is_marked and is_aimed(@home(), mark) { mark } else { none }
}

// The check above never drops a sound pin, such as any that a move in pin.stet leaves.
pub proof fn sound_pins_show(case: Case, mark: Mark, model: Home) {
  require case.is_open(), marks_of(case.snapshots).has(mark), is_aimed(model, mark)
  claim Setting(model, mark).pinned_mark_in(case) == mark
}
