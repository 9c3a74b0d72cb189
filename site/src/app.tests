import test_tabs { css, open_tab, role }
import ./helpers { ask_at, find_miso, hex, set_dials, text_of }

with test_tabs

test "the help's example is what the model shows" {
  tab = open_tab("/")
  tab.click("How to play")
  expect tab.has_text(role(:dialog), "two and a half tiles away lives at 45°")
  tab.click("Back to the cat")
  set_dials(tab, 45, 80, 180)
  expect text_of(tab, ".model .tag") == "Model at 12:00 Sunbeam on F3"
}

test "a cat that's found gets a pin and a portrait, and one that's given up on doesn't" {
  set_time_limit(120s)
  tab = open_tab("/")
  tab.click("0 found")
  expect tab.has_text(role(:dialog), "None yet.")
  tab.click("Close")
  find_miso(tab)
  tab.visit("/?cat=2")
  tab.click("Give up")
  tab.click("Show me")
  tab.click("1 found")
  expect text_of(tab, ".found li") == "Miso Lisbon"

  map = role(:img, "A map of their homes")
  box = tab.bounding_box(map)
  for (longitude, latitude, has_pin) in [(-9.0, 39.0, true), (131.0, -12.0, false)] {
    (x, y) = (box.width * (180.0 + longitude) / 360.0, box.height * (80.0 - latitude) / 160.0)
    expect (hex(tab.color_at(map, x, y)) == "#ff6f61") == has_pin
  }

  tab.click(css(".found a"))
  expect tab.is_visible("Miso lives in Lisbon, Portugal") and tab.count(role(:dialog)) == 0
}

test "a link opens the home that deal.tests has for its number" {
  (number, heading, home) = each(
    (2, "Magellan lives in Darwin, Australia", "12°S, 7 February, facing 261° W"),
    (42, "Pepper lives in Quito, Ecuador", "0°, 31 January, facing 136° SE"),
    (999, "Ptolemy lives in Hanoi, Vietnam", "21°N, 1 February, facing 143° SE"),
  )
  tab = open_tab("/?cat={number}")
  tab.set_frame_rate(2)
  tab.click("Give up")
  tab.click("Show me")
  expect tab.is_visible(heading) and text_of(tab, ".truth b") == home
}

test "a phone shows the model, its dials and the coach together, with nothing cut off" {
  tab = open_tab("/")
  tab.resize(360, 680)
  for minute in [0, 60, 120, 180] { ask_at(tab, minute) }
  expect not tab.overflows_horizontally(css("html"))
  expect tab.bounding_box(role(:region, "Model")).height + tab.bounding_box(css(".coach")).height
    < 680
}

test "random clicks and reloads break nothing" {
  set_time_limit(120s)
  tab = open_tab("/")
  tab.set_frame_rate(2)
  tab.run_random_steps(60)
}
