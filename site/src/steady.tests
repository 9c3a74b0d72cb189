// Turning a dial or the clock moves none of them on the screen.
import test_tabs { BoundingBox, BrowserTab, css }
import ./art/pen { Point }
import ./helpers {
  Hand, dials_of, mark_at, middle_of, open_sized, pin_miso, point_to, press_at, scroll_to_foot,
  set_dials, text_of,
}

with test_tabs

fn places_of_dials(tab: BrowserTab) -> List<BoundingBox> {
  tab.bounding_boxes(css(".face, .slider button, .slider input"))
}

// The map runs from 80°N to 80°S.
fn on_map(map: BoundingBox, latitude: F64) -> Point {
  Point(map.x + map.width / 2.0, map.y + map.height * (80.0 - latitude) / 160.0)
}

test "at the foot of the page, a slow drag north on the map never turns back" {
  set_time_limit(120s)
  (width, height) = each((390, 844), (360, 740), (1366, 650))
  tab = open_sized(width, height)
  pin_miso(tab)
  scroll_to_foot(tab)
  map = tab.bounding_box(css(".latitude .face"))
  var place = on_map(map, 0.0), latitude = -90
  point_to(tab, place)
  tab.pointer_down()
  while place.y > on_map(map, 48.0).y {
    place.y -= 1.0
    point_to(tab, place)
    reached = tab.value("Latitude").to_int() else panic("the slider has no number")
    expect reached >= latitude and tab.bounding_box(css(".latitude .face")) == map
    latitude = reached
  }

  expect 47 <= latitude <= 50
}

test "at the foot of the page, a press on the map at 39°N stays there as the pointer slips" {
  (width, height) = each((390, 844), (360, 740), (1366, 650))
  tab = open_sized(width, height)
  pin_miso(tab)
  scroll_to_foot(tab)
  place = on_map(tab.bounding_box(css(".latitude .face")), 39.0)
  point_to(tab, place)
  tab.pointer_down()
  point_to(tab, place + Point(1.0, 0.0))
  tab.pointer_up()
  expect dials_of(tab) == "39°N | 28 March | 187° S"
}

test "at the foot of the page, nineteen quick presses in one place step from 20°N to 39°N" {
  set_time_limit(120s)
  (width, height, hand) = each((1366, 650, Hand.mouse), (390, 844, Hand.finger))
  tab = open_sized(width, height)
  pin_miso(tab)
  scroll_to_foot(tab)
  plus = middle_of(tab, "A degree north")
  for _ in 0..19 { press_at(tab, hand, plus) }
  expect dials_of(tab) == "39°N | 28 March | 187° S"
  tab.click("This is the place")
  expect text_of(tab, ".advice") == "You found Miso with 2 clues!"
  expect tab.name_of(css(".address .paws")) == "3 of 3 paws"
}

test "on a phone with no pin, no dial moves as the date comes to fit and goes past" {
  tab = open_sized(390, 844)
  for minute in [0, 180] { mark_at(tab, minute) }
  set_dials(tab, 39, 250, 187)
  scroll_to_foot(tab)
  places = places_of_dials(tab)
  var said: List<Text> = [text_of(tab, ".advice")]
  for _ in 0..12 {
    tab.tap("A day later")
    expect places_of_dials(tab) == places
    if said.last() != text_of(tab, ".advice") { said.push(text_of(tab, ".advice")) }
  }

  expect dials_of(tab) == "39°N | 20 September | 187° S"
  expect said.map(it => it.first_bytes(15))
    == ["Pin a mark in t", "Your model fits", "Pin a mark in t"]
}
