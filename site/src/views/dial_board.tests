import test_tabs { BrowserTab, css, open_tab }
import ../art/pen { Point }
import ../helpers/gestures { click_floor }
import ../helpers/moves { mark_at, pin_miso, set_dials }
import ../helpers/pixels { Canvas, color_in, hex, map_point }
import ../helpers/readings { dials_of, pinned_in, text_of }

with test_tabs

// The point is given as shares of the dial's width and height.
fn point_at_dial(tab: BrowserTab, dial: Str, across: F64, down: F64) {
  face = css(".{dial} .face")
  box = tab.bounding_box(face)
  tab.point_at(face, box.width * across, box.height * down)
}

test "each dial has a caption, and the date's gives the season at that latitude" {
  tab = open_tab("/")
  for (latitude, day, season) in [(20, 274, "autumn"), (20, 0, "winter"), (-70, 354, "summer")] {
    set_dials(tab, latitude, day, 150)
    expect text_of(tab, ".dial small") == "Latitude | Date, in {season} | Window faces"
  }
}

test "the compass follows a drag beyond its rim, and stays put once it's let go" {
  tab = open_tab("/")
  point_at_dial(tab, "window", 0.9, 0.5)
  expect dials_of(tab) == "20°N | 21 December | 150° SSE"
  tab.pointer_down()
  point_at_dial(tab, "window", -2.0, 0.5)
  tab.pointer_up()
  point_at_dial(tab, "window", 0.5, 0.1)
  expect dials_of(tab) == "20°N | 21 December | 270° W"
}

test "three quarters of the way round the year is the start of October" {
  tab = open_tab("/")
  point_at_dial(tab, "date", 0.9, 0.5)
  tab.pointer_down()
  point_at_dial(tab, "date", -2.0, 0.5)
  expect dials_of(tab) == "20°N | 2 October | 150° SSE"
}

test "a touch that's interrupted lets go of the dial" {
  tab = open_tab("/")
  tab.finger_down(css(".date .face"), 100.0, 60.0)
  tab.cancel_touch()
  before = dials_of(tab)
  point_at_dial(tab, "date", 0.1, 0.5)
  expect before.contains("March") and dials_of(tab) == before
}

test "a dial that's being dragged doesn't turn as the wheel scrolls the page under the pointer" {
  dial = each("latitude", "date", "window")
  tab = open_tab("/")
  tab.resize(1366, 600)
  point_at_dial(tab, dial, 0.8, 0.3)
  tab.pointer_down()
  point_at_dial(tab, dial, 0.5, 0.2)
  (before, top) = (dials_of(tab), tab.bounding_box(css("html")).y)
  tab.scroll_by(css(".{dial} .face"), 0.0, 30.0)
  expect tab.bounding_box(css("html")).y != top and dials_of(tab) == before
}

test "a drag down the map stops at 70°S" {
  tab = open_tab("/")
  point_at_dial(tab, "latitude", 0.5, 0.25)
  tab.pointer_down()
  expect dials_of(tab) == "40°N | 21 December | 150° SSE"
  point_at_dial(tab, "latitude", 0.5, 1.3)
  tab.pointer_up()
  tab.click("A degree south")
  expect dials_of(tab) == "70°S | 21 December | 150° SSE"
}

test "each dial's knob is drawn at its setting" {
  tab = open_tab("/")
  knobs = [
    (Canvas.latitude_dial, Point(6.5, 106.4)),
    (Canvas.date_dial, Point(130.2, 70.0)),
    (Canvas.window_dial, Point(11.2, 70.0)),
  ]
  expect knobs.all(((dial, point)) => hex(color_in(tab, dial, point)) != "#eaf4ff")
  set_dials(tab, -40, 91, 270)
  expect knobs.all(((dial, point)) => hex(color_in(tab, dial, point)) == "#eaf4ff")

  // At 40°S, the noon sun is at the top of the compass.
  expect hex(color_in(tab, :window_dial, Point(70.0, 9.8))) == "#ffcf6b"
}

test "with a pin in, a slider that's dragged too far is left at the dial's setting" {
  tab = open_tab("/")
  pin_miso(tab)
  width = tab.bounding_box("Latitude").width
  tab.point_at("Latitude", width * 0.7, 8.0)
  tab.pointer_down()
  for share in [0.8, 0.95, 0.97, 1.0] { tab.point_at("Latitude", width * share, 8.0) }
  expect tab.value("Latitude") == "61"
  tab.pointer_up()
  expect tab.value("Latitude") == "61" and dials_of(tab).starts_with("61°N | ")
}

test "a drag on the map or the year keeps the pin in, and a touch on the compass takes it out" {
  tab = open_tab("/")
  pin_miso(tab)
  point_at_dial(tab, "date", 0.5, 0.1)
  tab.pointer_down()
  point_at_dial(tab, "date", 0.1, 0.5)
  tab.pointer_up()
  expect dials_of(tab).starts_with("20°N | 2 November")

  point_at_dial(tab, "latitude", 0.5, 0.25)
  tab.pointer_down()
  for down in [0.4, 0.49, 0.6, 1.3] { point_at_dial(tab, "latitude", 0.5, down) }
  tab.pointer_up()
  expect dials_of(tab).starts_with("61°S | ") and pinned_in(tab) == "12:00"

  point_at_dial(tab, "window", 0.9, 0.5)
  tab.pointer_down()
  expect pinned_in(tab) == ""
}

test "the widest gap shows beside the latitude, for as long as a mark is pinned" {
  tab = open_tab("/")
  pin_miso(tab)
  expect text_of(tab, ".latitude .reading") == "Latitude 20°N | Widest gap 22 cm"
  expect tab.count(css(".widest.snug")) == 0
  tab.type("Latitude", "39")
  expect text_of(tab, ".widest.snug") == "Widest gap 0 cm"
  tab.click("Unpin 12:00")
  expect text_of(tab, ".latitude .reading") == "Latitude 39°N"
}

test "the widest gap is far off if the model's sun is down at another mark's time" {
  tab = open_tab("/?cat=2")
  for minute in [280, 120] { mark_at(tab, minute) }
  click_floor(tab, 0, 300)
  tab.click("Pin 14:00")
  expect text_of(tab, ".widest") == "Widest gap far off"
}

fn is_shaded(tab: BrowserTab, dial: Canvas, point: Point) -> Bool {
  color_in(tab, dial, point).b < 70
}

fn lit_latitudes(tab: BrowserTab, among: [Int]) -> List<Int> {
  among.filter(it => not is_shaded(tab, :latitude_dial, map_point(-106, it)))
}

fn lit_days(tab: BrowserTab, among: [Int]) -> List<Int> {
  hub = Point(70.0, 70.0)
  among.filter(it => not is_shaded(tab, :date_dial, hub.toward(F64(it) * 360.0 / 365.0, 68.0)))
}

test "the map and the year shade out just what doesn't hold the pin, until it comes out" {
  tab = open_tab("/")
  pin_miso(tab)
  latitudes = [-75, -62, -61, -12, -11, 3, 11, 12, 40, 61, 62]
  expect lit_latitudes(tab, latitudes) == [-61, -12, 12, 40, 61]
  days = [28, 29, 37, 38, 171, 256, 304, 305, 313, 314]
  expect lit_days(tab, days) == [29, 37, 305, 313]
  tab.type("Latitude", "39")
  expect lit_days(tab, days) == [256]
  tab.click("Unpin 12:00")
  expect lit_latitudes(tab, latitudes) == latitudes and lit_days(tab, days) == days
}
