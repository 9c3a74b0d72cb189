import test_tabs { BrowserTab, css, open_tab }
import ../helpers { ask_at, floor_color, hex, set_dials }

with test_tabs

fn reading(tab: BrowserTab, dial: Str) -> Text { tab.texts(css(".{dial} .reading")).join("") }

// The point is given as shares of the dial's width and height.
fn point_at_dial(tab: BrowserTab, dial: Str, across: F64, down: F64) {
  face = css(".{dial} .face")
  box = tab.bounding_box(face)
  tab.point_at(face, box.width * across, box.height * down)
}

test "the compass follows a drag beyond its rim, and stays put once it's let go" {
  tab = open_tab("/")
  point_at_dial(tab, "window", 0.9, 0.5)
  expect reading(tab, "window") == "Window faces 150° SSE"
  tab.pointer_down()
  point_at_dial(tab, "window", -2.0, 0.5)
  tab.pointer_up()
  point_at_dial(tab, "window", 0.5, 0.1)
  expect reading(tab, "window") == "Window faces 270° W"
}

test "three quarters of the way round the year is the start of October" {
  tab = open_tab("/")
  point_at_dial(tab, "date", 0.9, 0.5)
  tab.pointer_down()
  point_at_dial(tab, "date", -2.0, 0.5)
  expect reading(tab, "date") == "Date, in autumn 2 October"
}

test "a touch that's interrupted lets go of the dial" {
  tab = open_tab("/")
  tab.finger_down(css(".date .face"), 100.0, 60.0)
  tab.cancel_touch()
  before = reading(tab, "date")
  point_at_dial(tab, "date", 0.1, 0.5)
  expect before.ends_with("March") and reading(tab, "date") == before
}

test "the year and the compass go on round past their ends, and outlast a reload" {
  tab = open_tab("/")
  tab.type("Date", "364")
  tab.click("A day later")
  tab.type("Window direction", "0")
  tab.click("Turn left")
  tab.reload()
  expect reading(tab, "date") == "Date, in winter 1 January"
  expect reading(tab, "window") == "Window faces 359° N"
}

test "a drag down the map stops at 70°S, where December is in summer" {
  tab = open_tab("/")
  point_at_dial(tab, "latitude", 0.5, 0.25)
  tab.pointer_down()
  expect reading(tab, "latitude") == "Latitude 40°N"
  point_at_dial(tab, "latitude", 0.5, 1.3)
  tab.pointer_up()
  tab.click("A degree south")
  expect reading(tab, "latitude") == "Latitude 70°S"
  expect reading(tab, "date") == "Date, in summer 21 December"
}

test "with the true home on its dials, the model lights the same tiles as the snapshot" {
  tab = open_tab("/")
  ask_at(tab, 120)
  expect floor_color(tab, "The model room", -60, 115).r < 100
  set_dials(tab, 39, 256, 187)
  expect tab.texts(css(".model .tag")) == ["Model at 14:00 Sunbeam on D3"]

  // The patch's far edge is 126 cm from the wall. At 115 cm, it runs from x = -138 to x = -38.
  for (x, y, is_lit) in [
    (-60, 122, true), (-60, 130, false), (-132, 115, true), (-144, 115, false), (-44, 115, true),
    (-32, 115, false),
  ] {
    expect (floor_color(tab, "The model room", x, y).r > 180) == is_lit
    expect (floor_color(tab, "The snapshot", x, y).r > 240) == is_lit
  }
}

fn dial_color(tab: BrowserTab, dial: Str, across: F64, down: F64) -> Text {
  canvas = css(".{dial} canvas")
  box = tab.bounding_box(css(".{dial} .face"))
  hex(tab.color_at(canvas, box.width * across, box.height * down))
}

test "each dial's knob is drawn at its setting" {
  tab = open_tab("/")
  knobs = [("latitude", 0.022, 0.76), ("date", 0.93, 0.5), ("window", 0.08, 0.5)]
  expect knobs.all(((dial, x, y)) => dial_color(tab, dial, x, y) != "#eaf4ff")
  set_dials(tab, -40, 91, 270)
  expect knobs.all(((dial, x, y)) => dial_color(tab, dial, x, y) == "#eaf4ff")

  // At 40°S, the noon sun is at the top of the compass.
  expect dial_color(tab, "window", 0.5, 0.07) == "#ffcf6b"
}
