import test_tabs { BrowserTab, css, open_blank_tab, open_tab, role, wait }
import ./helpers/moves { ask_at, find_miso, give_up, give_up_on, mark_at, pin_miso, set_dials }
import ./helpers/pixels { city_point, color_in, floor_color, hex, map_point }
import ./helpers/readings { text_of }
import ./rules/deal { Puzzle, deal }
import ./rules/room { nap_at }

with test_tabs

test "the help's example is what the model shows" {
  tab = open_tab("/")
  tab.click("How to play")
  expect tab.has_text(role(:dialog), "two and a half tiles away lives at 45°")
  expect tab.has_text(role(:dialog), "Pin a mark in the album, for free")
  tab.click("Back to the cat")
  set_dials(tab, 45, 80, 180)
  expect text_of(tab, ".model .tag") == "Model at 12:00 Sunbeam on F3"
}

test "a cat that's found gets a solid pin, and one that's given up on doesn't" {
  set_time_limit(120s)
  tab = open_tab("/")
  tab.click("0 found")
  expect tab.has_text(role(:dialog), "None yet.")
  tab.click("Close")
  find_miso(tab)
  give_up_on(tab, 2)
  tab.click("1 found")
  expect text_of(tab, ".cards a")
    == "No. 1, Miso Lisbon, 39°N | No. 2, Magellan Darwin, 12°S Given up"

  for (longitude, latitude, is_solid) in [(-9, 39, true), (131, -12, false)] {
    color = color_in(tab, :map_of_cats, map_point(longitude, latitude))
    expect (hex(color) == "#ff6f61") == is_solid
  }

  tab.click(css(".cards a", showing: "Miso"))
  expect tab.is_visible("Miso lives in Lisbon, Portugal") and tab.count(role(:dialog)) == 0
}

test "a link opens the home that deal.tests has for its number" {
  (number, heading, home) = each(
    (2, "Magellan lives in Darwin, Australia", "12°S, 7 February, facing 261° W"),
    (42, "Pepper lives in Quito, Ecuador", "0°, 31 January, facing 136° SE"),
    (999, "Ptolemy lives in Hanoi, Vietnam", "21°N, 1 February, facing 143° SE"),
  )
  tab = open_tab("/?cat={number}")
  tab.set_frame_rate(2)
  give_up(tab)
  expect tab.is_visible(heading) and text_of(tab, ".truth b") == home
}

// The page's words, less the cat's number, and its colors wherever one of these homes could show.
fn on_show(tab: BrowserTab, number: Int, suspects: [Puzzle]) -> Text {
  var shown = tab.screen().replace("cat={number}", "").replace("No. {number}", "")
  for suspect in suspects {
    cat = nap_at(suspect.home, suspect.tip) else panic("the cat is out")
    shown.add(hex(color_in(tab, :latitude_dial, city_point(suspect.city))))
    shown.add(hex(floor_color(tab, :model_room, cat.x, cat.y)))
  }

  shown
}

// Cats 110 and 915 share a name and a postcard, and lie on the same spot at 11:07. But one lives in
// Hobart, and the other in Helsinki.
test "until there's an answer, the page doesn't show whether the dials are right" {
  set_time_limit(120s)
  suspects = [deal(110), deal(915)]
  var sessions = List<List<Text>>()
  for puzzle in suspects {
    tab = open_tab("/?cat={puzzle.number}", browser: puzzle.city.name)
    var seen: List<Text> = [on_show(tab, puzzle.number, suspects)]
    mark_at(tab, -53)
    tab.click("0 found")
    seen.push(tab.screen().replace("cat={puzzle.number}", "").replace("No. {puzzle.number}", ""))
    tab.click("Close")
    tab.click("Pin 11:07")
    for suspect in suspects {
      tab.type("Latitude", "{suspect.home.latitude}")
      tab.type("Date", "{suspect.home.day}")
      seen.push(on_show(tab, puzzle.number, suspects))
    }

    tab.click("Unpin 11:07")
    for suspect in suspects {
      set_dials(tab, suspect.home.latitude, suspect.home.day, suspect.home.facing)
      seen.push(on_show(tab, puzzle.number, suspects))
    }

    sessions.push(seen)
    tab.click("This is the place")
    expect text_of(tab, ".advice").starts_with("You found") == (puzzle.city == :helsinki)
  }

  expect sessions[0] == sessions[1]
}

test "a phone shows the model, its dials and the coach together, with nothing cut off" {
  tab = open_tab("/")
  tab.resize(360, 680)
  for minute in [0, 60, 120, 180] { ask_at(tab, minute) }
  expect not tab.overflows_horizontally(css("html"))
  expect tab.bounding_box(role(:region, "Model")).height + tab.bounding_box(css(".coach")).height
    < 680
}

test "a phone still fits them with a pin in, and has the widest gap beside the latitude" {
  tab = open_tab("/")
  tab.resize(360, 680)
  pin_miso(tab)
  tab.type("Latitude", "-61")
  expect not tab.overflows_horizontally(css("html"))
  expect not tab.overflows_horizontally(css(".widest"))
  expect tab.bounding_box(role(:region, "Model")).height + tab.bounding_box(css(".coach")).height
    < 680
  expect tab.bounding_box(css(".widest strong")).y == tab.bounding_box(css(".latitude b")).y
}

test "on a phone, the notice of an unreadable save doesn't cover the coach" {
  tab = open_blank_tab()
  tab.resize(360, 680)
  tab.store(:local, "cases", `{oops`)
  tab.visit("/")
  wait(1s)
  expect not tab.bounding_box(css(".toasts")).overlaps(tab.bounding_box(css(".coach")))
}

test "in a short window, tabbing to a dial brings it out from under the coach" {
  tab = open_tab("/")
  tab.resize(1366, 600)
  tab.press_in("Ask for a snapshot", "tab")
  expect tab.is_focused("A degree south")
  expect not tab.bounding_box("A degree south").overlaps(tab.bounding_box(css(".coach")))
}

test "whatever the window's size, the coach covers no control that Tab reaches" {
  set_time_limit(120s)
  (width, height) = each((1366, 600), (1000, 420), (700, 500), (360, 680))
  tab = open_tab("/")
  tab.resize(width, height)
  ask_at(tab, 400)
  tab.focus("0 found")
  tab.press("tab")

  // The clock has three controls, the album has one, and each dial has three.
  for _ in 0..13 {
    expect not tab.bounding_box(css("main :focus")).overlaps(tab.bounding_box(css(".coach")))
    tab.press("tab")
  }

  expect tab.is_focused("Give up")
}

test "random clicks and reloads break nothing" {
  set_time_limit(120s)
  tab = open_tab("/")
  tab.set_frame_rate(2)
  tab.run_random_steps(60)
}
