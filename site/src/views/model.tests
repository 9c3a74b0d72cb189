import test_tabs { BrowserTab, open_tab, role }
import ../art/camera { Place, project }
import ../helpers/moves { ask_at, mark_at, pin_miso, set_dials }
import ../helpers/pixels { floor_color, hex, pixel_of }
import ../helpers/readings { text_of }
import ../rules/deal { deal }
import ../rules/plain_sun { landing_of }

with test_tabs

test "the model says why it has no sunbeam" {
  tab = open_tab("/")
  set_dials(tab, 45, 80, 0)
  expect text_of(tab, ".model .tag") == "Model at 12:00 The sun is behind the house"
  set_dials(tab, 60, 354, 180)
  expect text_of(tab, ".model .tag") == "Model at 12:00 The beam is against a wall"
  set_dials(tab, 70, 354, 180)
  expect text_of(tab, ".model .tag") == "Model at 12:00 The sun is down"
}

test "the track has a dot where the cat would be at 09:00" {
  tab = open_tab("/")
  expect hex(floor_color(tab, "The model room", 141, 100)) != "#eaf4ff"
  set_dials(tab, 45, 80, 180)
  expect hex(floor_color(tab, "The model room", 141, 100)) == "#eaf4ff"
}

test "a mark's ring goes round the model's beam at the mark's time, whatever the clock says" {
  tab = open_tab("/")
  mark_at(tab, -180)
  tab.type("Time of day", "120")
  set_dials(tab, 45, 80, 180)
  model = role(:img, "The model room")
  middle = pixel_of(tab, "The model room", 141, 100)
  radius = 12.0 * tab.bounding_box(model).width / 720.0
  expect hex(tab.color_at(model, middle.x - radius, middle.y)) == "#ff6f61"
}

// Two points on each side of the window's frame, and a step along the floor into its light.
const frame = [
  (-42.0, 45.0, Place(0.0, 1.5, 0.0)), (42.0, 45.0, Place(0.0, 1.5, 0.0)),
  (-42.0, 155.0, Place(0.0, -1.5, 0.0)), (42.0, 155.0, Place(0.0, -1.5, 0.0)),
  (-50.0, 55.0, Place(1.5, 0.0, 0.0)), (-50.0, 145.0, Place(1.5, 0.0, 0.0)),
  (50.0, 55.0, Place(-1.5, 0.0, 0.0)), (50.0, 145.0, Place(-1.5, 0.0, 0.0)),
]

fn redness(tab: BrowserTab, picture: Str, place: Place) -> Int {
  canvas = role(:img, picture)
  pixel = project(place) * (tab.bounding_box(canvas).width / camera.width)
  tab.color_at(canvas, pixel.x, pixel.y).r
}

test "in both rooms, the patch's edges are within 1.5 cm of where the sun puts them" {
  set_time_limit(120s)

  // In the first three, the patch's far edge moves by over 2 cm in a minute.
  (number, minute) = each(
    (2, 247),    // 12°S, late on a summer afternoon.
    (7, -247),   // 9°N, early in the morning.
    (42, -233),  // The equator.
    (8, -37),    // 38°S, on a winter morning.
    (110, 23),   // 43°S.
    (6, -173),   // 54°N, on a spring morning.
  )
  home = deal(number).home
  tab = open_tab("/?cat={number}")
  ask_at(tab, minute)
  set_dials(tab, home.latitude, home.day, home.facing)
  for (across, height, inward) in frame {
    (x, y) = landing_of(home, minute, across, height) else panic("the sun is down")
    edge = Place(x, y, 0.0)
    for (picture, sunlit) in [("The snapshot", 240), ("The model room", 180)] {
      expect redness(tab, picture, edge - inward) <= sunlit
      expect redness(tab, picture, edge + inward) > sunlit
    }
  }
}

// Whether this color shows between `left` and `right`, at the height of the times.
fn has_ink(tab: BrowserTab, picture: Str, left: Int, right: Int, color: Str) -> Bool {
  canvas = role(:img, picture)
  scale = tab.bounding_box(canvas).width / camera.width
  List
    .filled_by(right - left, it => F64(left + it))
    .any(x => [239.0, 243.0].any(y => hex(tab.color_at(canvas, x * scale, y * scale)) == color))
}

// The marks are 46 units apart, at 372 and 326, and a time is about as wide as that.
test "in both rooms, there's a space between Miso's 12:00 and 13:00" {
  tab = open_tab("/")
  for minute in [0, 60] { mark_at(tab, minute) }
  ask_at(tab, -180)
  for (picture, color) in [("The model room", "#ff6f61"), ("The snapshot", "#ffffff")] {
    expect has_ink(tab, picture, 295, 305, color) and has_ink(tab, picture, 356, 366, color)
    expect not has_ink(tab, picture, 337, 348, color)
  }
}

fn has_pushpin(tab: BrowserTab, x: Int, y: Int) -> Bool {
  canvas = role(:img, "The model room")
  scale = tab.bounding_box(canvas).width / camera.width
  point = pixel_of(tab, "The model room", x, y)
  hex(tab.color_at(canvas, point.x + 9.0 * scale, point.y - 6.0 * scale)) == "#ffcf6b"
}

test "the model room names the pinned mark, and has a pin in that mark alone" {
  tab = open_tab("/")
  pin_miso(tab)
  expect text_of(tab, ".pin-tag") == "12:00 is pinned"
  expect has_pushpin(tab, 9, 74) and not has_pushpin(tab, -113, 86)
  tab.click("Pin 15:00")
  expect text_of(tab, ".pin-tag") == "15:00 is pinned"
  expect has_pushpin(tab, -113, 86) and not has_pushpin(tab, 9, 74)
  tab.click("Unpin 15:00")
  expect text_of(tab, ".pin-tag") == "" and not has_pushpin(tab, -113, 86)
}
