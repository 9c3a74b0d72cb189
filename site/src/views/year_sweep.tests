import test_tabs { BrowserTab, open_blank_tab, wait }
import ../art/pen { Point }
import ../helpers/gestures { click_at }
import ../helpers/moves { give_up }
import ../helpers/pixels { Canvas, color_in, floor_color, hex, pixel_of }
import ../helpers/readings { slider_value, text_of }

with test_tabs

fn open_ending(is_motion_reduced: Bool = false, cat: Int = 1) -> BrowserTab {
  tab = open_blank_tab()
  tab.set_reduced_motion(is_motion_reduced)
  tab.visit("/?cat={cat}")
  tab.set_frame_rate(4)
  give_up(tab)
  tab
}

test "the year sweeps past, waits while it's paused, stops at its end and can be played again" {
  set_time_limit(120s)
  tab = open_ending()
  wait(2s)
  tab.click("Pause")
  wait(5s)
  expect text_of(tab, ".parade b").ends_with("February")
  tab.click("Play")
  wait(16s)
  expect text_of(tab, ".parade b") == "31 December"
  tab.click("Play")
  expect text_of(tab, ".parade b").ends_with("January")
}

// These figures were worked out apart from this program, from the sun's altitude and azimuth.
test "winding the year stops it, and shows that day's naps" {
  tab = open_ending()
  expect text_of(tab, ".total") == "Naps in a year 2,426 h"
  tab.type("Day of the year", "171")
  wait(1s)
  expect text_of(tab, ".parade .tag") == "21 June 5 h 58 min of naps"
  expect hex(floor_color(tab, :parade, 132, 53)) != "#ee9440"
  expect floor_color(tab, :parade, 50, 110).r < 240
  tab.type("Day of the year", "256")
  expect text_of(tab, ".parade .tag") == "14 September 7 h 37 min of naps"
  expect hex(floor_color(tab, :parade, 132, 53)) == "#ee9440"
  expect floor_color(tab, :parade, 50, 110).r > 240
}

test "the year of a cat in Tromsø has days with no naps" {
  tab = open_ending(is_motion_reduced: true, cat: 11)
  expect text_of(tab, ".parade .tag") == "31 December No naps today"
}

// The light from the window's lower panes is on the floor, and that from its middle is on the wall.
test "a day with a sunbeam that's too long to nap in isn't said to have no sunbeam" {
  tab = open_ending(is_motion_reduced: true, cat: 11)
  tab.type("Day of the year", "66")
  expect floor_color(tab, :parade, -50, 260).r > 240
  expect text_of(tab, ".parade .tag") == "8 March No naps today"
}

// The year runs across the strip, and 04:00 to 20:00 takes its top 60 units.
fn strip_point(day: F64, hour: F64) -> Point {
  Point(Canvas.strip.width * day / 365.0, 60.0 * (hour - 4.0) / 16.0)
}

// On 21 June, Miso naps from 09:55 to 15:52.
test "with reduced motion, the whole year is shown at once" {
  tab = open_ending(is_motion_reduced: true)
  expect text_of(tab, ".parade b") == "31 December" and tab.is_visible("Play")
  expect [9.2, 10.5, 15.2, 16.5].map(hour => hex(color_in(tab, :strip, strip_point(171.0, hour))))
    == ["#17365d", "#ffe066", "#ffe066", "#17365d"]
}

// The click goes to the slider, which lies unseen over the strip and is a little longer.
fn click_strip(tab: BrowserTab, day: Int) {
  overhang = tab.bounding_box(Canvas.strip.target).x - tab.bounding_box("Day of the year").x
  pixel = pixel_of(tab, :strip, strip_point(F64(day) + 0.5, 8.0))
  click_at(tab, "Day of the year", pixel + Point(overhang, 0.0))
}

test "a click on the strip's label for January goes to the middle of January" {
  tab = open_ending(is_motion_reduced: true)
  click_strip(tab, 14)
  expect text_of(tab, ".parade b") is "14 January" | "15 January" | "16 January"
}

// A day is about a pixel wide, so a click can't be asked to come closer than the day beside it.
test "all along the strip, and on a phone too, a click goes to the day that's drawn under it" {
  set_time_limit(120s)
  tab = open_ending(is_motion_reduced: true)
  tab.resize(each(1280, 390), 800)
  for day in 2..365 by 40 {
    click_strip(tab, day)
    expect (slider_value(tab, "Day of the year") - day).abs() <= 1
  }
}
