import test_tabs { BrowserTab, css, open_tab }
import ../art/pen { Point }
import ../helpers/gestures { click_at, click_floor }
import ../helpers/moves { ask_at, mark_at, set_dials }
import ../helpers/pixels { Canvas, color_in, floor_color, floor_point, hex, pixel_of }
import ../helpers/readings { album, text_of }
import ../rules/deal { deal }
import ../rules/room { nap_at }

with test_tabs

test "a postcard introduces the cat, and the clock starts at the time that it promises" {
  tab = open_tab("/?cat=2")
  expect tab.is_visible("No. 2, Magellan")
  expect tab.is_visible("You're sure to catch a nap at 15:00.")
  tab.click("Ask for a snapshot")
  expect tab.texts(css(".print .tag")) == ["15:00 Magellan is asleep on F3"]
}

// At 14:00 the sun is 44° up at a bearing of 224°, so the cat is 62 cm left and 81 cm out.
test "a snapshot shows the cat in its patch of sun" {
  tab = open_tab("/")
  ask_at(tab, 120)
  expect tab.texts(css(".print .tag")) == ["14:00 Miso is asleep on D3"]
  expect hex(floor_color(tab, :snapshot, -59, 79)) == "#ee9440"
  expect floor_color(tab, :snapshot, -110, 105).r > 240
  expect floor_color(tab, :snapshot, 110, 105).r < 210
}

test "at 15:00 the hour hand of the clock on the wall points to the right" {
  tab = open_tab("/")
  ask_at(tab, 180)
  expect color_in(tab, :snapshot, Point(539.0, 78.0)).r < 80
  expect color_in(tab, :snapshot, Point(521.0, 78.0)).r > 180
}

test "the same snapshot can't be asked for twice, but the next minute's can" {
  tab = open_tab("/")
  tab.double_click("Ask for a snapshot")
  expect album(tab).size == 1 and tab.is_disabled("Ask for a snapshot")
  tab.click("A minute later")
  tab.click("Ask for a snapshot")
  expect tab.texts(css(".album b")) == ["12:00", "12:01"]
}

test "the clock runs from 04:00 to 20:00, which is proved to take in every nap" {
  tab = open_tab("/")
  for (end, beyond) in [("-480", "A minute earlier"), ("480", "A minute later")] {
    tab.type("Time of day", end)
    tab.click(beyond)
    tab.click("Ask for a snapshot")
  }

  expect album(tab) == ["04:00 no cat", "20:00 no cat"]
}

test "moving the clock gives no free look at the cat, and a thumbnail sets the clock back" {
  tab = open_tab("/")
  ask_at(tab, 120)
  ask_at(tab, -450)
  tab.type("Time of day", "0")
  expect tab.texts(css(".print .tag")) == ["04:30 Miso is out"]
  tab.click(css(".album button", showing: "14:00"))
  expect tab.texts(css(".tag b")) == ["14:00", "Model at 14:00"]
}

// At 14:00 the untouched model's beam is at (-118, 54), which is 62 cm from the cat.
test "a click on the cat marks its middle, and the mark turns green when the model meets it" {
  tab = open_tab("/")
  tab.resize(each(1280, 390), 800)
  ask_at(tab, 120)
  expect album(tab) == ["14:00 unmarked"]
  click_floor(tab, -45, 90)
  expect album(tab) == ["14:00 62 cm off"]
  expect hex(floor_color(tab, :snapshot, -62, 81)) == "#ff6f61"
  expect hex(floor_color(tab, :model_room, -62, 81)) == "#ff6f61"

  set_dials(tab, 39, 256, 187)
  expect album(tab) == ["14:00 0 cm off"]
  expect hex(floor_color(tab, :model_room, -62, 81)) == "#7ff0b0"
  set_dials(tab, 70, 354, 187)
  expect album(tab) == ["14:00 far off"]
}

test "a mark that misses the cat stays where it was put, until it's moved" {
  tab = open_tab("/")
  set_dials(tab, 39, 256, 187)
  ask_at(tab, 120)
  click_floor(tab, 100, 200)
  expect hex(floor_color(tab, :model_room, 100, 200)) == "#ff6f61"
  tab.click("Mark the cat")
  expect album(tab) == ["14:00 0 cm off"]
  expect hex(floor_color(tab, :model_room, 100, 200)) != "#ff6f61"
}

test "each marked snapshot shows the sun's height, going by the mark and not the cat" {
  tab = open_tab("/")
  for minute in [0, 180] { mark_at(tab, minute) }
  for minute in [400, -180] { ask_at(tab, minute) }
  expect text_of(tab, ".height") == "Sun 53° high | Sun 35° high"
  click_floor(tab, -20, 20)
  expect text_of(tab, ".height") == "Sun 53° high | Sun 35° high | Sun 74° high"
}

test "there's no marking a wall, or a snapshot that has no cat" {
  tab = open_tab("/")
  ask_at(tab, 120)
  click_floor(tab, 0, -80)
  ask_at(tab, -450)
  click_floor(tab, 0, 100)
  expect album(tab) == ["14:00 unmarked", "04:30 no cat"]
}

// The floor is foreshortened, so the top of the cat's back hides a spot that's 36 cm behind it.
test "a click on the top of a black cat's back marks the cat" {
  tab = open_tab("/?cat=7")
  ask_at(tab, -100)
  expect floor_color(tab, :snapshot, -2, 12).r < 80
  click_floor(tab, -2, 12)
  expect text_of(tab, ".advice").starts_with("Many homes fit one mark")
}

// The furthest pixel of a black cat from its middle, in one direction.
fn edge_of_cat(tab: BrowserTab, middle: Point, degrees: Int) -> Point {
  for distance in reverse 0..64 {
    pixel = middle.toward(F64(degrees), F64(distance))
    if tab.color_at(Canvas.snapshot.target, pixel.x, pixel.y).r < 70 { return pixel }
  }

  panic("there's no cat")
}

test "wherever the cat lies, a click anywhere round its edge marks its middle" {
  set_time_limit(120s)

  // It's beside the window, far from it, and then with its tail stretched out each way.
  minute = each(-30, -268, -60, -210)
  home = deal(7).home
  cat = nap_at(home, minute) else panic("the cat is out")
  tab = open_tab("/?cat=7")
  set_dials(tab, home.latitude, home.day, home.facing)
  ask_at(tab, minute)

  middle = pixel_of(tab, :snapshot, floor_point(cat.x, cat.y))
  for pixel in List.filled_by(24, step => edge_of_cat(tab, middle, step * 15)) {
    click_floor(tab, -150, 150)
    click_at(tab, Canvas.snapshot.target, pixel)
    expect text_of(tab, ".gap") == "0 cm off"
  }
}
