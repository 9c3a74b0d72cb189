// Turning a dial or the clock moves none of them on the screen.
import random
import test_tabs { BoundingBox, BrowserTab, css }
import ../art/pen { Point }
import ../helpers/gestures { Hand, middle_of, point_to, press_at, scroll_page, scroll_to_foot }
import ../helpers/moves { ask_at, mark_at, open_sized, pin_miso, set_dials }
import ../helpers/pixels { map_point, pixel_of }
import ../helpers/readings { dials_of, slider_value, text_of }
import ../rules/calendar { Day, Minute, earliest, latest }
import ../rules/sun { Bearing, Latitude }

with test_tabs

fn places_of_dials(tab: BrowserTab) -> List<BoundingBox> {
  tab.bounding_boxes(css(".face, .slider button, .slider input"))
}

// Where a latitude is on the screen, halfway across the dial's map.
fn place_of(tab: BrowserTab, latitude: Int) -> Point {
  map = tab.bounding_box(css(".latitude .face"))
  Point(map.x, map.y) + pixel_of(tab, :latitude_dial, map_point(0, latitude))
}

test "at the foot of the page, a slow drag north on the map never turns back" {
  set_time_limit(120s)
  (width, height) = each((390, 844), (360, 740), (1366, 650))
  tab = open_sized(width, height)
  pin_miso(tab)
  scroll_to_foot(tab)
  map = tab.bounding_box(css(".latitude .face"))
  end = place_of(tab, 48)
  var place = place_of(tab, 0), latitude = -90
  point_to(tab, place)
  tab.pointer_down()
  while place.y > end.y {
    place.y -= 1.0
    point_to(tab, place)
    reached = slider_value(tab, "Latitude")
    expect reached >= latitude and tab.bounding_box(css(".latitude .face")) == map
    latitude = reached
  }

  expect 47 <= latitude <= 50
}

test "at the foot of the page, a press on the map at 39°N stays there as the pointer slips" {
  set_time_limit(120s)
  (width, height) = each((390, 844), (360, 740), (1366, 650))
  tab = open_sized(width, height)
  pin_miso(tab)
  scroll_to_foot(tab)
  place = place_of(tab, 39)
  point_to(tab, place)
  tab.pointer_down()
  point_to(tab, place + Point(1.0, 0.0))
  tab.pointer_up()
  expect dials_of(tab) == "39°N | 28 March | 187° S"
}

test "at the foot of the page, nineteen quick presses in one place step from 20°N to 39°N" {
  set_time_limit(120s)
  (width, height, hand) = each((1366, 650, Hand.mouse), (390, 844, Hand.finger))
  tab = open_sized(width, height)
  pin_miso(tab)
  scroll_to_foot(tab)
  plus = middle_of(tab, "A degree north")
  for _ in 0..19 { press_at(tab, hand, plus) }
  expect dials_of(tab) == "39°N | 28 March | 187° S"
  tab.click("This is the place")
  expect text_of(tab, ".advice") == "You found Miso with 2 clues!"
  expect tab.name_of(css(".address .paws")) == "3 of 3 paws"
}

test "on a phone with no pin, no dial moves as the date comes to fit and goes past" {
  set_time_limit(120s)
  tab = open_sized(390, 844)
  for minute in [0, 180] { mark_at(tab, minute) }
  set_dials(tab, 39, 250, 187)
  scroll_to_foot(tab)
  places = places_of_dials(tab)
  var said: List<Text> = [text_of(tab, ".advice")]
  for _ in 0..12 {
    tab.tap("A day later")
    expect places_of_dials(tab) == places
    if said.last() != text_of(tab, ".advice") { said.push(text_of(tab, ".advice")) }
  }

  expect dials_of(tab) == "39°N | 20 September | 187° S"
  expect said.map(it => it.first_bytes(15))
    == ["Pin a mark in t", "Your model fits", "Pin a mark in t"]
}

// How long the page is, where each dial is on it, and how much of the window the coach takes. While
// these stay the same, no dial moves or gets covered, unless the browser scrolls by itself.
fn layout(tab: BrowserTab) -> (F64, List<BoundingBox>, F64) {
  page = tab.bounding_box(css(".page"))
  places = places_of_dials(tab).map(it => BoundingBox { ..it, y: it.y - page.y })
  (page.height, places, tab.bounding_box(css(".coach")).height)
}

fn is_all_in_sight(tab: BrowserTab) -> Bool {
  (words, buttons) = (tab.bounding_box(css(".advice")), tab.bounding_box(css(".actions")))
  coach = tab.bounding_box(css(".coach"))
  coach.y <= words.y
    and words.y + words.height <= coach.y + coach.height
    and not words.overlaps(buttons)
    and not tab.overflows_horizontally(css("html, .advice, .thumbnail"))
}

type Turn = latitude(Latitude) | date(Day) | window(Bearing) | clock(Minute)

fn expect_nothing_moves(tab: BrowserTab, turns: [Turn]) -> List<Text> {
  before = layout(tab)
  turns.map(turn => {
    match turn {
      :latitude(it) => tab.type("Latitude", "{it}")
      :date(it) => tab.type("Date", "{it}")
      :window(it) => tab.type("Window direction", "{it}")
      :clock(it) => tab.type("Time of day", "{it}")
    }

    expect layout(tab) == before and is_all_in_sight(tab)
    text_of(tab, ".advice, .gap")
  })
}

test "no dial moves for anything that a turn makes the coach or the album say" {
  set_time_limit(120s)
  (width, height) = each((320, 568), (360, 740), (390, 844), (700, 500), (900, 600), (1366, 650))
  tab = open_sized(width, height)
  ask_at(tab, 240)
  for minute in [0, 60] { mark_at(tab, minute) }
  tab.click("This is the place")
  tab.click("Pin 12:00")
  said = expect_nothing_moves(tab, [
    :latitude(39), :latitude(-61), :clock(earliest), :window(150), :date(354), :latitude(20),
    :latitude(65), :latitude(70), :latitude(47), :date(234), :window(187), :clock(latest),
  ]).join(" ")

  for words in [
    "Slide the latitude", "Pin a mark", "Your model fits every mark", "Nobody home!",
    "Your model has a nap", "| 0 cm off", "| far off",
  ] {
    expect said.contains(words)
  }

  expect said.words().list().any(word => word.to_int() is some(gap) and gap >= 1000)
}

// A page takes seconds to set up, so the sizes and turns are drawn for one tab.
test "in windows of all sizes, random turns move no dial" {
  set_time_limit(120s)
  tab = open_sized(1280, 800)
  pin_miso(tab)
  var rng = random.new(26)
  for width in 330..1500 by 110 {
    tab.resize(width, 400 + rng.below(600))
    _ = expect_nothing_moves(tab, [
      :latitude(rng.below(141) - 70),
      :date(rng.below(365)),
      :clock(rng.below(961) - 480),
      :window(rng.below(360)),
    ])
    tab.click("Pin 12:00")
  }
}

// A browser scrolls to hold still whatever is at the top of the window, if that shifts.
test "whichever part of the album is at the top of the window, a turn doesn't scroll the page" {
  set_time_limit(120s)
  tab = open_sized(390, 844)
  for minute in [0, 60, 120, 180] { mark_at(tab, minute) }
  for hidden in 0..170 by 12 {
    tab.click("Pin 12:00")
    tab.focus("Window direction")
    scroll_page(tab, tab.bounding_box(css(".album")).y + F64(hidden))
    places = places_of_dials(tab)
    tab.press("end")
    expect places_of_dials(tab) == places
  }
}
