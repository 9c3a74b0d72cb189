import test_tabs { BrowserTab, css, open_blank_tab, role, wait }
import ../helpers/moves { give_up }
import ../helpers/pixels { floor_color, hex }
import ../helpers/readings { slider_value, text_of }

with test_tabs

fn open_ending(is_motion_reduced: Bool = false, cat: Int = 1) -> BrowserTab {
  tab = open_blank_tab()
  tab.set_reduced_motion(is_motion_reduced)
  tab.visit("/?cat={cat}")
  tab.set_frame_rate(4)
  give_up(tab)
  tab
}

test "the year sweeps past, waits while it's paused, stops at its end and can be played again" {
  set_time_limit(120s)
  tab = open_ending()
  wait(2s)
  tab.click("Pause")
  wait(5s)
  expect text_of(tab, ".parade b").ends_with("February")
  tab.click("Play")
  wait(16s)
  expect text_of(tab, ".parade b") == "31 December"
  tab.click("Play")
  expect text_of(tab, ".parade b").ends_with("January")
}

// These figures were worked out apart from this program, from the sun's altitude and azimuth.
test "winding the year stops it, and shows that day's naps" {
  tab = open_ending()
  expect text_of(tab, ".total") == "Naps in a year 2,426 h"
  tab.type("Day of the year", "171")
  wait(1s)
  expect text_of(tab, ".parade .tag") == "21 June 5 h 58 min of naps"
  expect hex(floor_color(tab, "A year of naps", 132, 53)) != "#ee9440"
  expect floor_color(tab, "A year of naps", 50, 110).r < 240
  tab.type("Day of the year", "256")
  expect text_of(tab, ".parade .tag") == "14 September 7 h 37 min of naps"
  expect hex(floor_color(tab, "A year of naps", 132, 53)) == "#ee9440"
  expect floor_color(tab, "A year of naps", 50, 110).r > 240
}

test "the year of a cat in Tromsø has days with no naps" {
  tab = open_ending(is_motion_reduced: true, cat: 11)
  expect text_of(tab, ".parade .tag") == "31 December No naps today"
}

// The light from the window's lower panes is on the floor, and that from its middle is on the wall.
test "a day with a sunbeam that's too long to nap in isn't said to have no sunbeam" {
  tab = open_ending(is_motion_reduced: true, cat: 11)
  tab.type("Day of the year", "66")
  expect floor_color(tab, "A year of naps", -50, 260).r > 240
  expect text_of(tab, ".parade .tag") == "8 March No naps today"
}

fn strip_color(tab: BrowserTab, day: F64, hour: F64) -> Text {
  strip = role(:img, "The hours of each day's naps")
  box = tab.bounding_box(strip)
  hex(tab.color_at(strip, box.width * day / 365.0, box.height * (hour - 4.0) / 16.0 * 60.0 / 76.0))
}

// On 21 June, Miso naps from 09:55 to 15:52.
test "with reduced motion, the whole year is shown at once" {
  tab = open_ending(is_motion_reduced: true)
  expect text_of(tab, ".parade b") == "31 December" and tab.is_visible("Play")
  expect [9.2, 10.5, 15.2, 16.5].map(hour => strip_color(tab, 171.0, hour))
    == ["#17365d", "#ffe066", "#ffe066", "#17365d"]
}

fn click_strip(tab: BrowserTab, day: Int) {
  (strip, slider) = (tab.bounding_box(css(".strip canvas")), tab.bounding_box("Day of the year"))
  x = strip.x + strip.width * (F64(day) + 0.5) / 365.0
  tab.point_at("Day of the year", x - slider.x, 10.0)
  tab.pointer_down()
  tab.pointer_up()
}

test "a click on the strip's label for January goes to the middle of January" {
  tab = open_ending(is_motion_reduced: true)
  click_strip(tab, 14)
  expect text_of(tab, ".parade b") is "14 January" | "15 January" | "16 January"
}

// A day is about a pixel wide, so a click can't be asked to come closer than the day beside it.
test "all along the strip, and on a phone too, a click goes to the day that's drawn under it" {
  set_time_limit(120s)
  tab = open_ending(is_motion_reduced: true)
  tab.resize(each(1280, 390), 800)
  for day in 2..365 by 40 {
    click_strip(tab, day)
    expect (slider_value(tab, "Day of the year") - day).abs() <= 1
  }
}
