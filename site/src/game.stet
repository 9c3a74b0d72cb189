// The page's state: which cat is being looked for, its case, and the clock.
import router
import storage
import widgets/toasts
import ./rules/calendar { Minute, earliest, latest }
import ./rules/cards { cards_of }
import ./rules/casebook { Casebook }
import ./rules/chart { candidates, chart_of }
import ./rules/deal { CatNumber, deal }
import ./rules/fit { marks_of, settled }
import ./rules/room { Spot, nap_at }
import ./rules/step { Step }
import ./rules/sun { Home }

live saved = storage.slot("cases", Casebook())

// This is fixed as the page opens, so that solving a case doesn't move straight on to the next.
var resumed = @saved.value.cat_to_resume()

pub live number = linked_cat() else @resumed
pub live puzzle = deal(@number)
pub live name = @puzzle.name()
pub live case = @saved.value.case_for(@number)
pub live next_cat = @saved.value.cat_after(@number)
pub live solved = @saved.value.cases.filter(it => it.status is :solved(_))
pub live cards = cards_of(@saved.value)
pub live marks = marks_of(@case.snapshots)

// The search is kept apart, so that it's only made again when a mark changes.
live fitting = candidates(@marks)
pub live chart = chart_of(@fitting, @puzzle.home, @case)

// These are none until the player has picked a snapshot or moved the clock.
var picked_snapshot: Minute? = none
var picked_minute: Minute? = none

pub live snapshot =
  @case.snapshots.first_where(it => it.minute == @picked_snapshot) else @case.snapshots.last()

pub live cat_in_snapshot = if @snapshot is some(it) {
  nap_at(@puzzle.home, it.minute)
} else {
  none
}

// One clock lights the model room and times the next snapshot.
pub live minute = @picked_minute else @snapshot?.minute else @puzzle.tip

// The cat to resume changes as cases are saved, so a reload or Back needs the address to name it.
task name_cat_in_address {
  run while linked_cat() is none

  router.replace("?cat={@number}")
}

// Only a page that opens on such a save starts afresh, since one that's open keeps what it had.
// The next move writes a sound save, and the slot then keeps the old text under "cases.unread".
task tell_of_unreadable_save {
  if not @saved.is_unreadable { return }
  notice = "Your saved progress couldn't be read, so the game has started afresh. "
    + "The old save is still kept in this browser."
  toasts.show(notice, kind: :warning, duration: 0s)
}

task forget_picks {
  restart on @number

  @picked_snapshot = none
  @picked_minute = none
}

fn linked_cat() -> CatNumber? { CatNumber.of(try (try router.query("cat")).to_int()) }

pub fn set_clock(time: Minute) { @picked_minute = time }
pub fn step_clock(step: Step) { set_clock((@minute + step.sign).clamp(earliest, latest)) }

pub fn show_snapshot(time: Minute) {
  @picked_snapshot = time
  @picked_minute = time
}

pub fn ask_for_snapshot() {
  (cat, time) = (@number, @minute)
  @saved.change(book => book.change(cat, it => it.ask(time)))
  show_snapshot(time)
}

pub fn mark(pointed_at: Spot) {
  time = @snapshot?.minute else return
  spot = settled(pointed_at, @cat_in_snapshot else return)
  if not spot.is_inside(0) { return }
  cat = @number
  @saved.change(book => book.change(cat, it => it.mark(time, spot)))
}

pub fn answer(home: Home) {
  dealt = @puzzle
  @saved.change(book => book.change(dealt.number, it => it.answer(dealt, home)))
}

pub fn use_chart() {
  cat = @number
  @saved.change(book => book.change(cat, it => it.use_chart()))
}

pub fn give_up() {
  cat = @number
  @saved.change(book => book.change(cat, it => it.give_up()))
}
