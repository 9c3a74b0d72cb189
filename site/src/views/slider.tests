// Single steps, by a slider's buttons and by the arrow keys.
import test_tabs { open_tab }
import ../helpers/gestures { click_floor }
import ../helpers/moves { ask_at, pin_miso }
import ../helpers/readings { dials_of, pinned_in, slider_value, text_of }

with test_tabs

test "the year and the compass go on round past their ends, and outlast a reload" {
  tab = open_tab("/")
  tab.type("Date", "364")
  tab.click("A day later")
  tab.type("Window direction", "0")
  tab.click("Turn left")
  tab.reload()
  expect dials_of(tab) == "20°N | 1 January | 359° N"
}

test "with no pin, an arrow key takes one step, and stops at either end of any slider" {
  set_time_limit(120s)
  (less, more) = each(("left", "right"), ("down", "up"), ("shift+left", "shift+right"))
  tab = open_tab("/")
  tab.resize(1280, 800)
  for (slider, low, high) in [
    ("Time of day", -480, 480), ("Latitude", -70, 70), ("Date", 0, 364),
    ("Window direction", 0, 359),
  ] {
    for (key, start, end) in [(less, low + 1, low), (more, high - 1, high)] {
      tab.type(slider, "{start}")
      for _ in 0..2 {
        tab.press_in(slider, key)
        expect slider_value(tab, slider) == end
      }
    }
  }

  expect dials_of(tab) == "70°N | 31 December | 359° N" and text_of(tab, ".clock b") == "20:00"
}

test "with a pin in, the latitude skips those that don't hold, and stops at the last" {
  tab = open_tab("/")
  pin_miso(tab)
  tab.type("Latitude", "0")
  expect dials_of(tab) == "12°N | 24 December | 187° S"
  tab.click("A degree south")
  expect dials_of(tab) == "12°S | 18 June | 7° N"
  tab.type("Latitude", "70")
  expect dials_of(tab) == "61°N | 18 June | 187° S"
  tab.click("A degree north")
  expect dials_of(tab) == "61°N | 18 June | 187° S"

  // A step with nowhere to go isn't a turn, so the date doesn't follow.
  tab.click("A day earlier")
  before = dials_of(tab)
  tab.click("A degree north")
  expect dials_of(tab) == before and before.starts_with("61°N | 17 June")
}

test "with a pin in, the date skips those that don't hold, until the window is turned by hand" {
  tab = open_tab("/")
  pin_miso(tab)
  tab.type("Latitude", "39")
  tab.type("Date", "200")
  expect dials_of(tab) == "39°N | 12 September | 187° S"
  tab.click("A day earlier")
  expect dials_of(tab) == "39°N | 30 March | 187° S" and pinned_in(tab) == "12:00"
  tab.click("Turn right")
  expect dials_of(tab) == "39°N | 30 March | 188° S" and pinned_in(tab) == ""
  tab.click("A day later")
  expect dials_of(tab) == "39°N | 31 March | 188° S"
}

test "with a pin in, each arrow key takes one step, across a gap or the new year" {
  (less, more) = each(("left", "right"), ("down", "up"), ("shift+left", "shift+right"))
  tab = open_tab("/")
  tab.resize(1280, 800)
  pin_miso(tab)
  tab.type("Date", "29")
  for (dial, key, setting) in [
    ("Date", less, "313"),
    ("Date", less, "312"),
    ("Date", more, "313"),
    ("Date", more, "29"),
    ("Latitude", more, "21"),
  ] {
    tab.press_in(dial, key)
    expect tab.value(dial) == setting
  }

  tab.type("Latitude", "13")
  for (key, setting) in [(less, "12"), (less, "-12"), (less, "-13"), (more, "-12"), (more, "12")] {
    tab.press_in("Latitude", key)
    expect tab.value("Latitude") == setting
  }

  tab.press_in("Window direction", more)
  tab.press_in("Latitude", less)
  expect pinned_in(tab) == "" and tab.value("Latitude") == "11"
}

// A mark that's straight out from the window at noon has it facing due north, in the south.
test "an arrow key at the end of the window's slider doesn't turn it, so the pin stays in" {
  tab = open_tab("/")
  tab.resize(1280, 800)
  ask_at(tab, 0)
  click_floor(tab, 0, 200)
  tab.click("Pin 12:00")
  tab.type("Latitude", "-50")
  tab.press_in("Window direction", "left")
  expect dials_of(tab).ends_with(" | 0° N") and pinned_in(tab) == "12:00"
  tab.press_in("Window direction", "right")
  expect dials_of(tab).ends_with(" | 1° N") and pinned_in(tab) == ""
}
