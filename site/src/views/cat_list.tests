import json
import test_tabs { BrowserTab, css, open_blank_tab, open_tab, role }
import ../art/pen { Point }
import ../helpers/moves { answer_with, ask_at, give_up_on, mark_at, pin_miso }
import ../helpers/pixels { city_point, color_in, hex }
import ../helpers/readings { dials_of, pinned_in, text_of }
import ../rules/casebook { Casebook }
import ../rules/cities { City }
import ../rules/deal { cat_count, city_of }

with test_tabs

fn cards_in(tab: BrowserTab) -> List<Text> { tab.texts(css(".cards a")) }

fn numbers_in(tab: BrowserTab) -> List<Int> {
  cards_in(tab).filter_map(card => card["No. ".size..].cut(',').0.to_int())
}

fn paws_of(tab: BrowserTab, number: Int) -> Text {
  tab.name_of(css(".cards a[href$='={number}'] .paws"))
}

// Each of these dots is told by the colors of its middle and of its rim.
fn dots_at(tab: BrowserTab, cities: [City]) -> List<Text> {
  cities.map(city => {
    middle = city_point(city)
    has_rim = color_in(tab, :map_of_cats, Point(middle.x, middle.y - dot_radius)).r > 180
    is_filled = hex(color_in(tab, :map_of_cats, middle)) == "#ff6f61"
    if is_filled { "solid" } else if has_rim { "hollow" } else { "none" }
  })
}

test "a visit and a turn of the dials don't begin a cat" {
  tab = open_tab("/?cat=5")
  tab.type("Latitude", "10")
  tab.click("0 found")
  expect text_of(tab, "dialog h2") == "Your cats" and cards_in(tab).is_empty()
  expect text_of(tab, "dialog p") == "None yet. Each cat that you begin will be listed here."
  expect dots_at(tab, City.all).all(it => it == "none")
}

test "cats that are found or given up on are listed from north to south, and on the map" {
  set_time_limit(240s)
  tab = open_tab("/?cat=5")
  tab.set_frame_rate(2)
  tab.type("Latitude", "10")
  tab.visit("/?cat=2")
  mark_at(tab, 180)
  answer_with(tab, -12, 37, 261)
  tab.visit("/?cat=1")
  for minute in [0, 180] { mark_at(tab, minute) }
  answer_with(tab, 39, 256, 187)
  tab.click("2 found")
  expect cards_in(tab) == ["No. 1, Miso Lisbon, 39°N", "No. 2, Magellan Darwin, 12°S"]
  expect paws_of(tab, 1) == "3 of 3 paws" and paws_of(tab, 2) == "3 of 3 paws"
  expect dots_at(tab, [:lisbon, :darwin, :quito]) == ["solid", "solid", "none"]

  for number in [42, 3] { give_up_on(tab, number) }
  tab.click("2 found")
  expect cards_in(tab) == [
    "No. 3, Biscuit Rovaniemi, 67°N Given up",
    "No. 1, Miso Lisbon, 39°N",
    "No. 42, Pepper Quito, 0° Given up",
    "No. 2, Magellan Darwin, 12°S",
  ]
  expect tab.count(css(".cards .paws")) == 2
  expect dots_at(tab, [:rovaniemi, :quito]) == ["hollow", "hollow"]

  give_up_on(tab, 60)
  tab.click("2 found")
  expect numbers_in(tab) == [3, 1, 60, 42, 2]
  expect cards_in(tab)[2] == "No. 60, Tycho Lisbon, 39°N Given up"
  expect dots_at(tab, [:lisbon]) == ["solid"]

  tab.visit("/?cat=7")
  for minute in [-120, -60] { mark_at(tab, minute) }
  answer_with(tab, 4, 265, 99)
  expect text_of(tab, ".advice").starts_with("Nobody home!")
  answer_with(tab, 9, 255, 100)
  tab.reload()
  tab.click("3 found")
  expect numbers_in(tab) == [3, 1, 60, 7, 42, 2]
  expect cards_in(tab)[3] == "No. 7, Olive Addis Ababa, 9°N" and paws_of(tab, 7) == "2 of 3 paws"

  tab.click(css(".cards a", showing: "Biscuit"))
  expect tab.count(role(:dialog)) == 0 and tab.is_visible("Biscuit lives in Rovaniemi, Finland")
  expect tab.is_visible(css(".ending canvas"))
  expect text_of(tab, ".advice") == "Biscuit slept through the whole search."
  expect text_of(tab, ".clues") == "Clues used 0"
  tab.click("Next cat")
  expect text_of(tab, "header .muted") == "No. 4, Hypatia"

  tab.click("3 found")
  tab.click(css(".cards a", showing: "Miso"))
  expect tab.count(role(:dialog)) == 0 and tab.is_visible("Miso lives in Lisbon, Portugal")
}

// Cat 3 lives north of cat 42, and cat 2 south of it. Cat 101 shares its city.
test "a cat that's still being looked for shows no city, latitude or dot, and comes last" {
  set_time_limit(120s)
  tab = open_tab("/")
  tab.set_frame_rate(2)
  for number in [101, 3, 2] {
    tab.visit("/?cat={number}")
    ask_at(tab, 0)
  }

  give_up_on(tab, 42)
  tab.click("0 found")
  expect cards_in(tab) == [
    "No. 42, Pepper Quito, 0° Given up", "No. 2, Magellan Still looking",
    "No. 3, Biscuit Still looking", "No. 101, Saffron Still looking",
  ]
  expect dots_at(tab, [:rovaniemi, :quito, :darwin]) == ["none", "hollow", "none"]

  tab.click(css(".cards a", showing: "Biscuit"))
  expect tab.count(role(:dialog)) == 0 and text_of(tab, "header .muted") == "No. 3, Biscuit"
  expect text_of(tab, ".clues") == "Clues used 1"
}

test "looking at the list, and going by its cards, changes no case, dial or pin" {
  set_time_limit(120s)
  tab = open_tab("/")
  tab.set_frame_rate(2)
  give_up_on(tab, 2)
  tab.visit("/?cat=1")
  pin_miso(tab)
  before = (tab.stored(:local, "cases"), tab.stored(:local, "dials"))
  for way_out in ["Close", css(".cards a", showing: "Magellan"), css(".cards a", showing: "Miso")] {
    tab.click("0 found")
    tab.click(way_out)
    expect tab.count(role(:dialog)) == 0
    expect (tab.stored(:local, "cases"), tab.stored(:local, "dials")) == before
  }

  expect dials_of(tab) == "20°N | 3 February | 187° S" and pinned_in(tab) == "12:00"
  expect text_of(tab, ".clues") == "Clues used 2"
}

test "an open list follows the moves that are made in another tab" {
  set_time_limit(120s)
  (reader, player) = (open_tab("/"), open_tab("/?cat=2"))
  for tab in [reader, player] { tab.set_frame_rate(2) }
  reader.click("0 found")
  ask_at(player, 180)
  expect cards_in(reader) == ["No. 2, Magellan Still looking"]
  give_up_on(player, 2)
  expect cards_in(reader) == ["No. 2, Magellan Darwin, 12°S Given up"]
  expect dots_at(reader, [:darwin]) == ["hollow"]
}

// Every tenth cat is still being looked for, and the rest have been given up on.
fn open_full_list(width: Int, height: Int) -> BrowserTab {
  var book = Casebook()
  for number in reverse 1..=cat_count {
    book.change(number, it => if number % 10 == 0 { it.ask(0) } else { it.give_up() })
  }

  tab = open_blank_tab()
  tab.resize(width, height)
  tab.store(:local, "cases", json.encode(book))
  tab.visit("/")
  tab.click("0 found")
  tab
}

test "with all 999 cats, a phone draws only a few cards, and scrolling reaches each in turn" {
  set_time_limit(240s)
  tab = open_full_list(360, 680)
  var seen = List<Int>()
  for _ in 0..150 {
    drawn = numbers_in(tab)
    expect drawn.size < 40 and Set.of(drawn).size == drawn.size
    expect not tab.overflows_horizontally(css("dialog, .cards a"))
    seen.append(drawn.filter(it => not seen.has(it)))
    if drawn.has(990) { break }
    tab.scroll_by(role(:dialog), 0.0, 600.0)
  }

  var expected = List<Int>()
  for latitude in reverse -90..=90 {
    for number in 1..=cat_count {
      if number % 10 != 0 and city_of(number).latitude == latitude { expected.push(number) }
    }
  }

  for number in 10..=cat_count by 10 { expected.push(number) }
  expect seen == expected
}

test "a full list opens at its top, with Close in sight and clear of each card that Tab reaches" {
  set_time_limit(120s)
  (width, height) = each((1280, 800), (360, 680))
  tab = open_full_list(width, height)
  (box, footer) = (tab.bounding_box(role(:dialog)), tab.bounding_box(css("dialog footer")))
  expect box.x >= 0.0 and box.x + box.width <= F64(width) and box.y + box.height <= F64(height)
  expect tab.bounding_box(css("dialog h2")).overlaps(box)
    and tab.bounding_box("Close").overlaps(box)
  for _ in 0..20 {
    tab.press("tab")
    expect not tab.bounding_box(css(".cards :focus")).overlaps(footer)
  }

  // Tromsø has 15 cards, so the twentieth is Rovaniemi's fifth.
  tab.press("enter")
  expect tab.count(role(:dialog)) == 0 and text_of(tab, "header .muted") == "No. 298, Halley"
}
