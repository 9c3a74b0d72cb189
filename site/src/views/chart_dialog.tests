import test_tabs { BrowserTab, css, open_tab, role }
import ../art/chart { on_chart }
import ../helpers/gestures { click_floor, click_in }
import ../helpers/moves { ask_at, mark_at, miss_olive }
import ../helpers/pixels { color_in, hex }
import ../helpers/readings { album, dials_of, slider_value, text_of }
import ../rules/calendar { twin_day }
import ../rules/room { nap_at }
import ../rules/sun { Home }

with test_tabs

fn glows(tab: BrowserTab, day: Int, latitude: Int) -> Bool {
  color_in(tab, :chart, on_chart(day, latitude)).r > 180
}

// Miso's noon sun is 37° from overhead, as it is that day at 34°S, and in December at 13°N.
test "the chart narrows as marks are added, and costs one clue however often it's opened" {
  tab = open_tab("/")
  expect tab.is_disabled("Chart (+1 clue)")
  mark_at(tab, 0)
  tab.click("Chart (+1 clue)")
  expect glows(tab, 256, 39) and glows(tab, 256, -34) and glows(tab, 340, 14)
  expect not glows(tab, 256, 0)
  tab.click("Close")

  mark_at(tab, 210)
  tab.click("Chart")
  expect glows(tab, 256, 39) and glows(tab, 86, 39)
  expect not glows(tab, 256, -34) and not glows(tab, 340, 14)
  tab.click("Try the best fit")
  tab.click("This is the place")
  expect text_of(tab, ".advice") == "You found Miso with 3 clues!"
}

test "a click on the glow sets the dials, and a click in the dark doesn't" {
  tab = open_tab("/")
  mark_at(tab, 0)
  tab.click("Chart (+1 clue)")
  for latitude in [0, -34] { click_in(tab, :chart, on_chart(256, latitude)) }

  expect dials_of(tab).starts_with("34°S | ") and dials_of(tab).ends_with(" | 7° N")
  expect tab.count(css(".gap.snug")) == 1
}

test "marks that no home could make give an empty chart, which says so" {
  tab = open_tab("/")
  mark_at(tab, 0)
  ask_at(tab, 1)
  click_floor(tab, -150, 250)
  tab.click("Chart (+1 clue)")
  expect tab.has_text(role(:dialog), "No home on the dials fits these marks.")
  expect tab.is_disabled("Try the best fit") and not glows(tab, 256, 39)
}

// Biscuit's sun is so low that a day's difference moves the cat by several centimeters.
test "the best fit to marks that are on the cat does fit them" {
  tab = open_tab("/?cat=3")
  mark_at(tab, 0)
  mark_at(tab, 195)
  tab.click("Chart (+1 clue)")
  tab.click("Try the best fit")
  expect album(tab) == ["12:00 0 cm off", "15:15 0 cm off"]
  expect text_of(tab, ".advice") == "Your model fits every mark. Is this the place?"
}

test "the best fit is no longer an answer that's been refused, or its twin" {
  tab = open_tab("/?cat=7")
  miss_olive(tab)
  tab.click("Chart")
  expect glows(tab, 255, 9)
  tab.click("Try the best fit")
  expect dials_of(tab) != "7°N | 17 September | 99° E"
  expect dials_of(tab) != "7°N | 25 March | 99° E"
  expect tab.is_enabled("This is the place")
}

type Way = best_fit | same_date | twin_date

test "however a home is taken from the chart, it's never one that's been refused" {
  set_time_limit(120s)
  tab = open_tab("/?cat={each(1, 3)}")
  mark_at(tab, 60)
  tab.click("Chart (+1 clue)")
  tab.click("Try the best fit")
  for way in [Way.same_date, :twin_date, :best_fit, :twin_date, :same_date, :best_fit] {
    tab.click("This is the place")
    expect text_of(tab, ".advice").starts_with("Nobody home!")
    (latitude, day) = (slider_value(tab, "Latitude"), slider_value(tab, "Date"))
    tab.click("Chart")
    match way {
      :best_fit => tab.click("Try the best fit")
      :same_date => click_in(tab, :chart, on_chart(day, latitude))
      :twin_date => click_in(tab, :chart, on_chart(twin_day(day), latitude))
    }

    expect tab.count(role(:dialog)) == 0 and tab.is_enabled("This is the place")
  }
}

test "a home that has a cat when a snapshot has none isn't lit, picked or the best fit" {
  tab = open_tab("/?cat=3")
  mark_at(tab, 120)
  tab.click("Chart (+1 clue)")
  expect glows(tab, 268, -65)
  tab.click("Close")

  for minute in [-60, 240] { ask_at(tab, minute) }
  tab.click("Chart")
  expect not glows(tab, 268, -65) and not glows(tab, twin_day(268), -65) and glows(tab, 252, 67)
  click_in(tab, :chart, on_chart(268, -65))
  expect not dials_of(tab).starts_with("65°S | 26 September")
  if tab.count(role(:dialog)) == 0 { tab.click("Chart") }
  tab.click("Try the best fit")
  best = Home {
    latitude: slider_value(tab, "Latitude"),
    day: slider_value(tab, "Date"),
    facing: slider_value(tab, "Window direction"),
  }

  expect not [-60, 240].any(minute => nap_at(best, minute) is some(cat) and cat.is_inside(25))
}

// What the chart shows at some homes that fit Miso's noon mark, and some that don't.
fn colors(tab: BrowserTab) -> List<Text> {
  [(256, 39), (256, -34), (340, 14), (200, 58), (200, -16), (256, 0)].map(((day, latitude)) => {
    hex(color_in(tab, :chart, on_chart(day, latitude)))
  })
}

test "a snapshot whose cat isn't marked yet rules out nothing" {
  tab = open_tab("/")
  mark_at(tab, 0)
  tab.click("Chart (+1 clue)")
  before = colors(tab)
  tab.click("Close")
  ask_at(tab, 60)
  tab.click("Chart")
  expect colors(tab) == before and glows(tab, 256, 39)
}

// No beam gets from the middle of the floor to a wall in ten minutes.
test "a chart whose homes are all ruled out says that none is left" {
  tab = open_tab("/")
  ask_at(tab, 230)
  click_floor(tab, 0, 200)
  tab.click("Chart (+1 clue)")
  expect tab.is_enabled("Try the best fit")
  tab.click("Close")
  ask_at(tab, 240)
  tab.click("Chart")
  expect tab.has_text(role(:dialog), "No home is left") and tab.is_disabled("Try the best fit")
}
