// What goes for the page as a whole: that it keeps the secret, and fits its window.
import test_tabs { BrowserTab, css, open_blank_tab, open_tab, role, wait }
import ./helpers/moves { ask_at, mark_at, pin_miso, set_dials }
import ./helpers/pixels { city_point, color_in, floor_color, hex }
import ./helpers/readings { text_of }
import ./rules/deal { Puzzle, deal }
import ./rules/room { nap_at }

with test_tabs

// The page's words, less the cat's number, and its colors wherever one of these homes could show.
fn on_show(tab: BrowserTab, number: Int, suspects: [Puzzle]) -> Text {
  var shown = tab.screen().replace("cat={number}", "").replace("No. {number}", "")
  for suspect in suspects {
    cat = nap_at(suspect.home, suspect.tip) else panic("the cat is out")
    shown.add(hex(color_in(tab, :latitude_dial, city_point(suspect.city))))
    shown.add(hex(floor_color(tab, :model_room, cat.x, cat.y)))
  }

  shown
}

// Cats 110 and 915 share a name and a postcard, and lie on the same spot at 11:07. But one lives in
// Hobart, and the other in Helsinki.
test "until there's an answer, the page doesn't show whether the dials are right" {
  set_time_limit(120s)
  suspects = [deal(110), deal(915)]
  var sessions = List<List<Text>>()
  for puzzle in suspects {
    tab = open_tab("/?cat={puzzle.number}", browser: puzzle.city.name)
    var seen: List<Text> = [on_show(tab, puzzle.number, suspects)]
    mark_at(tab, -53)
    tab.click("0 found")
    seen.push(tab.screen().replace("cat={puzzle.number}", "").replace("No. {puzzle.number}", ""))
    tab.click("Close")
    tab.click("Pin 11:07")
    for suspect in suspects {
      tab.type("Latitude", "{suspect.home.latitude}")
      tab.type("Date", "{suspect.home.day}")
      seen.push(on_show(tab, puzzle.number, suspects))
    }

    tab.click("Unpin 11:07")
    for suspect in suspects {
      set_dials(tab, suspect.home.latitude, suspect.home.day, suspect.home.facing)
      seen.push(on_show(tab, puzzle.number, suspects))
    }

    sessions.push(seen)
    tab.click("This is the place")
    expect text_of(tab, ".advice").starts_with("You found") == (puzzle.city == :helsinki)
  }

  expect sessions[0] == sessions[1]
}

test "a phone shows the model, its dials and the coach together, with nothing cut off" {
  tab = open_tab("/")
  tab.resize(360, 680)
  for minute in [0, 60, 120, 180] { ask_at(tab, minute) }
  expect not tab.overflows_horizontally(css("html"))
  expect tab.bounding_box(role(:region, "Model")).height + tab.bounding_box(css(".coach")).height
    < 680
}

test "a phone still fits them with a pin in, and has the widest gap beside the latitude" {
  tab = open_tab("/")
  tab.resize(360, 680)
  pin_miso(tab)
  tab.type("Latitude", "-61")
  expect not tab.overflows_horizontally(css("html"))
  expect not tab.overflows_horizontally(css(".widest"))
  expect tab.bounding_box(role(:region, "Model")).height + tab.bounding_box(css(".coach")).height
    < 680
  expect tab.bounding_box(css(".widest strong")).y == tab.bounding_box(css(".latitude b")).y
}

test "on a phone, the notice of an unreadable save doesn't cover the coach" {
  tab = open_blank_tab()
  tab.resize(360, 680)
  tab.store(:local, "cases", `{oops`)
  tab.visit("/")
  wait(1s)
  expect not tab.bounding_box(css(".toasts")).overlaps(tab.bounding_box(css(".coach")))
}

test "in a short window, tabbing to a dial brings it out from under the coach" {
  tab = open_tab("/")
  tab.resize(1366, 600)
  tab.press_in("Ask for a snapshot", "tab")
  expect tab.is_focused("A degree south")
  expect not tab.bounding_box("A degree south").overlaps(tab.bounding_box(css(".coach")))
}

test "whatever the window's size, the coach covers no control that Tab reaches" {
  set_time_limit(120s)
  (width, height) = each((1366, 600), (1000, 420), (700, 500), (360, 680))
  tab = open_tab("/")
  tab.resize(width, height)
  ask_at(tab, 400)
  tab.focus("0 found")
  tab.press("tab")

  // The clock has three controls, the album has one, and each dial has three.
  for _ in 0..13 {
    expect not tab.bounding_box(css("main :focus")).overlaps(tab.bounding_box(css(".coach")))
    tab.press("tab")
  }

  expect tab.is_focused("Give up")
}

test "random clicks and reloads break nothing" {
  set_time_limit(120s)
  tab = open_tab("/")
  tab.set_frame_rate(2)
  tab.run_random_steps(60)
}
