import test_tabs { BrowserTab, css, open_tab }
import ../art/camera { Place, project }
import ../art/pen { Point }
import ../helpers/moves { ask_at, mark_at, pin_miso, set_dials }
import ../helpers/pixels { Canvas, color_in, floor_color, floor_point, hex }
import ../helpers/readings { text_of }
import ../rules/deal { deal }
import ../rules/plain_sun { landing_of }

with test_tabs

test "the model says why it has no sunbeam" {
  tab = open_tab("/")
  set_dials(tab, 45, 80, 0)
  expect text_of(tab, ".model .tag") == "Model at 12:00 The sun is behind the house"
  set_dials(tab, 60, 354, 180)
  expect text_of(tab, ".model .tag") == "Model at 12:00 The beam is against a wall"
  set_dials(tab, 70, 354, 180)
  expect text_of(tab, ".model .tag") == "Model at 12:00 The sun is down"
}

test "the track has a dot where the cat would be at 09:00" {
  tab = open_tab("/")
  expect hex(floor_color(tab, :model_room, 141, 100)) != "#eaf4ff"
  set_dials(tab, 45, 80, 180)
  expect hex(floor_color(tab, :model_room, 141, 100)) == "#eaf4ff"
}

test "a mark's ring goes round the model's beam at the mark's time, whatever the clock says" {
  tab = open_tab("/")
  mark_at(tab, -180)
  tab.type("Time of day", "120")
  set_dials(tab, 45, 80, 180)
  rim = floor_point(141, 100) - Point(12.0, 0.0)
  expect hex(color_in(tab, :model_room, rim)) == "#ff6f61"
}

test "with the true home on its dials, the model lights the same tiles as the snapshot" {
  tab = open_tab("/")
  ask_at(tab, 120)
  expect floor_color(tab, :model_room, -60, 115).r < 100
  set_dials(tab, 39, 256, 187)
  expect tab.texts(css(".model .tag")) == ["Model at 14:00 Sunbeam on D3"]

  // The patch's far edge is 126 cm from the wall. At 115 cm, it runs from x = -138 to x = -38.
  for (x, y, is_lit) in [
    (-60, 122, true), (-60, 130, false), (-132, 115, true), (-144, 115, false), (-44, 115, true),
    (-32, 115, false),
  ] {
    expect (floor_color(tab, :model_room, x, y).r > 180) == is_lit
    expect (floor_color(tab, :snapshot, x, y).r > 240) == is_lit
  }
}

// Two points on each side of the window's frame, and a step along the floor into its light.
const frame = [
  (-42.0, 45.0, Place(0.0, 1.5, 0.0)), (42.0, 45.0, Place(0.0, 1.5, 0.0)),
  (-42.0, 155.0, Place(0.0, -1.5, 0.0)), (42.0, 155.0, Place(0.0, -1.5, 0.0)),
  (-50.0, 55.0, Place(1.5, 0.0, 0.0)), (-50.0, 145.0, Place(1.5, 0.0, 0.0)),
  (50.0, 55.0, Place(-1.5, 0.0, 0.0)), (50.0, 145.0, Place(-1.5, 0.0, 0.0)),
]

test "in both rooms, the patch's edges are within 1.5 cm of where the sun puts them" {
  set_time_limit(120s)

  // In the first three, the patch's far edge moves by over 2 cm in a minute.
  (number, minute) = each(
    (2, 247),    // 12°S, late on a summer afternoon.
    (7, -247),   // 9°N, early in the morning.
    (42, -233),  // The equator.
    (8, -37),    // 38°S, on a winter morning.
    (110, 23),   // 43°S.
    (6, -173),   // 54°N, on a spring morning.
  )
  home = deal(number).home
  tab = open_tab("/?cat={number}")
  ask_at(tab, minute)
  set_dials(tab, home.latitude, home.day, home.facing)
  for (across, height, inward) in frame {
    (x, y) = landing_of(home, minute, across, height) else panic("the sun is down")
    edge = Place(x, y, 0.0)
    for (picture, sunlit) in [(Canvas.snapshot, 240), (Canvas.model_room, 180)] {
      expect color_in(tab, picture, project(edge - inward)).r <= sunlit
      expect color_in(tab, picture, project(edge + inward)).r > sunlit
    }
  }
}

// Whether this color shows between `left` and `right`, at the height of the times.
fn has_ink(tab: BrowserTab, picture: Canvas, left: Int, right: Int, color: Str) -> Bool {
  List
    .filled_by(right - left, it => F64(left + it))
    .any(x => [239.0, 243.0].any(y => hex(color_in(tab, picture, Point(x, y))) == color))
}

// The marks are 46 units apart, at 372 and 326, and a time is about as wide as that.
test "in both rooms, there's a space between Miso's 12:00 and 13:00" {
  tab = open_tab("/")
  for minute in [0, 60] { mark_at(tab, minute) }
  ask_at(tab, -180)
  for (picture, color) in [(Canvas.model_room, "#ff6f61"), (Canvas.snapshot, "#ffffff")] {
    expect has_ink(tab, picture, 295, 305, color) and has_ink(tab, picture, 356, 366, color)
    expect not has_ink(tab, picture, 337, 348, color)
  }
}

fn has_pin(tab: BrowserTab, x: Int, y: Int) -> Bool {
  hex(color_in(tab, :model_room, floor_point(x, y) + Point(9.0, -6.0))) == "#ffcf6b"
}

test "the model room names the pinned mark, and has a pin in that mark alone" {
  tab = open_tab("/")
  pin_miso(tab)
  expect text_of(tab, ".pin-tag") == "12:00 is pinned"
  expect has_pin(tab, 9, 74) and not has_pin(tab, -113, 86)
  tab.click("Pin 15:00")
  expect text_of(tab, ".pin-tag") == "15:00 is pinned"
  expect has_pin(tab, -113, 86) and not has_pin(tab, 9, 74)
  tab.click("Unpin 15:00")
  expect text_of(tab, ".pin-tag") == "" and not has_pin(tab, -113, 86)
}
