// The state of the model's three dials and its pin, which is kept for each cat.
import storage
import ./game
import ./rules/calendar { Day, days_in_year }
import ./rules/casebook { Casebook }
import ./rules/deal { CatNumber }
import ./rules/fit { Mark }
import ./rules/holding { holding_days }
import ./rules/pin { Pin }
import ./rules/setting { Setting }
import ./rules/step { Step }
import ./rules/sun { Bearing, Home, Latitude, max_latitude }

const untouched = Setting { latitude: 20, day: 354, facing: 150 }

live saved = storage.slot("dials", Map<CatNumber, Setting>())
live setting = @saved.value.get(game.number) else untouched
pub live home = @setting.home()

// The mark that the pin is in, and the pin, which moves the dials. Both are none while it's out.
pub live pinned_mark = @setting.pinned_mark_in(game.case)
live pin = @pinned_mark.map(mark => Pin(mark))

// The settings that hold the pin. They're none while there's no pin.
pub live latitudes = @pin?.latitudes
pub live days = @pinned_mark.map(mark => holding_days(mark, @home.latitude))

// With a pin in, the next date that holds may be across the new year, so the arrow keys go round.
pub live date_keys_wrap = @pinned_mark is not none

// A pin stops showing as soon as its mark goes. This keeps it from returning if the mark does.
task forget_lost_pin {
  restart on game.case

  lost = @setting.saved_mark else return
  if @pinned_mark is not none { return }
  number = game.number

  // Another tab may have turned the dials or pinned another mark since this one last heard.
  @saved.change(settings => {
    if edit settings.get(number) is some(it) and it.saved_mark == lost { it.saved_mark = none }
  })
}

fn save(model: Home, mark: Mark?) {
  number = game.number
  @saved.change(settings => settings[number] = Setting(model, mark))
}

// This takes the pin out.
pub fn set(model: Home) { save(model, none) }

// This leaves the pin in, and the dials too if they have nowhere to go.
fn slide(model: Home?) { save(model else return, @pinned_mark) }

pub fn set_latitude(latitude: Latitude) {
  if @pin is some(pin) {
    slide(pin.turn_latitude(@home, latitude))
  } else {
    set(Home { ..@home, latitude })
  }
}

pub fn set_day(day: Day) {
  if @pin is some(pin) { slide(pin.turn_day(@home, day)) } else { set(Home { ..@home, day }) }
}

pub fn set_facing(facing: Bearing) { set(Home { ..@home, facing }) }

pub fn step_latitude(step: Step) {
  if @pin is some(pin) {
    slide(pin.step_latitude(@home, step))
  } else {
    set_latitude((@home.latitude + step.sign).clamp(-max_latitude, max_latitude))
  }
}

pub fn step_day(step: Step) {
  if @pin is some(pin) {
    slide(pin.step_day(@home, step))
  } else {
    set_day((@home.day + step.sign).floor_mod(days_in_year))
  }
}

pub fn step_facing(step: Step) { set_facing((@home.facing + step.sign).floor_mod(360)) }

// Returns false, and changes nothing, if nothing holds the mark.
pub fn pin_mark(mark: Mark) -> Bool {
  // It's free, since it makes no move in the case.
  claim never uses Casebook.change

  save(Pin(mark).turn_latitude(@home, @home.latitude) else return false, mark)
  true
}

pub fn unpin() { set(@home) }
