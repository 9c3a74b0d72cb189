// Steps and questions that the page tests share. The first cat, Miso, lives at 39°N on 14
// September, behind a window that faces 187°.
import test_tabs { BrowserTab, TestColor, css, open_blank_tab, role }
import ./art/camera { on_floor }
import ./art/pen { Point }
import ./rules/room { Spot }

pub fn ask_at(tab: BrowserTab, minute: Int) {
  tab.type("Time of day", "{minute}")
  tab.click("Ask for a snapshot")
}

pub fn album(tab: BrowserTab) -> List<Text> { tab.texts(css(".album .thumbnail")) }

// Where a spot on the floor is shown, in pixels from the corner of a room's picture.
pub fn pixel_of(tab: BrowserTab, picture: Str, x: Int, y: Int) -> Point {
  on_floor(Spot { x, y }) * (tab.bounding_box(role(:img, picture)).width / camera.width)
}

pub fn floor_color(tab: BrowserTab, picture: Str, x: Int, y: Int) -> TestColor {
  pixel = pixel_of(tab, picture, x, y)
  tab.color_at(role(:img, picture), pixel.x, pixel.y)
}

pub fn click_floor(tab: BrowserTab, x: Int, y: Int) {
  pixel = pixel_of(tab, "The snapshot", x, y)
  tab.point_at(role(:img, "The snapshot"), pixel.x, pixel.y)
  tab.pointer_down()
  tab.pointer_up()
}

pub fn hex(color: TestColor) -> Text { "#{color.r.hex(2)}{color.g.hex(2)}{color.b.hex(2)}" }

pub fn set_dials(tab: BrowserTab, latitude: Int, day: Int, facing: Int) {
  tab.type("Latitude", "{latitude}")
  tab.type("Date", "{day}")
  tab.type("Window direction", "{facing}")
}

pub fn mark_at(tab: BrowserTab, minute: Int) {
  ask_at(tab, minute)
  tab.click("Mark the cat")
}

pub fn text_of(tab: BrowserTab, selector: Str) -> Text { tab.texts(css(selector)).join(" | ") }

pub fn find_miso(tab: BrowserTab) {
  mark_at(tab, 0)
  mark_at(tab, 120)
  set_dials(tab, 39, 256, 187)
  tab.click("This is the place")
}

// Cat 7, Olive, lives at 9°N on 13 September. This marks her twice, and gives the chart's best fit,
// which is 7°N on 17 September, facing 99°.
pub fn miss_olive(tab: BrowserTab) {
  mark_at(tab, -120)
  mark_at(tab, -60)
  tab.click("Chart (+1 clue)")
  tab.click("Try the best fit")
  expect text_of(tab, ".dial b") == "7°N | 17 September | 99° E"
  tab.click("This is the place")
  expect text_of(tab, ".advice").starts_with("Nobody home!")
  expect text_of(tab, ".clues") == "Clues used 4"
}

pub fn dials_of(tab: BrowserTab) -> Text { text_of(tab, ".dial .reading b") }
pub fn pinned_in(tab: BrowserTab) -> Text { text_of(tab, ".album .pinned b") }

// This leaves the dials at 20°N on 3 February, facing 187°.
pub fn pin_miso(tab: BrowserTab) {
  for minute in [0, 180] { mark_at(tab, minute) }
  tab.click("Pin 12:00")
}

// Miso's page, in a window of this size. One that's under 520 pixels wide is a phone's.
pub fn open_sized(width: Int, height: Int) -> BrowserTab {
  tab = open_blank_tab()
  if width < 520 { tab.add_touch_screen() }
  tab.resize(width, height)
  tab.visit("/")
  tab
}

pub fn scroll_page(tab: BrowserTab, down: F64) { tab.scroll_by(css(".clues"), 0.0, down) }

pub fn scroll_to_foot(tab: BrowserTab) { scroll_page(tab, 5000.0) }

pub fn middle_of(tab: BrowserTab, target: Str) -> Point {
  box = tab.bounding_box(target)
  Point(box.x + box.width / 2.0, box.y + box.height / 2.0)
}

// A step names a point of an element, and an open dialog is all that it can reach.
fn in_front(tab: BrowserTab, on_screen: Point) -> (Text, Point) {
  front = css(if tab.count(css("dialog[open]")) == 0 { "html" } else { "dialog[open]" })
  box = tab.bounding_box(front)
  (front, on_screen - Point(box.x, box.y))
}

// These go to a place on the screen, as a hand does, whatever has come to be there.
pub fn point_to(tab: BrowserTab, place: Point) {
  (front, point) = in_front(tab, place)
  tab.point_at(front, point.x, point.y)
}

pub type Hand = mouse | finger

pub fn press_at(tab: BrowserTab, hand: Hand, place: Point) {
  match hand {
    :mouse => {
      point_to(tab, place)
      tab.pointer_down()
      tab.pointer_up()
    }
    :finger => {
      (front, point) = in_front(tab, place)
      tab.finger_down(front, point.x, point.y)
      tab.finger_up()
    }
  }
}

// A finger comes down on a point of the target, goes by these offsets on the screen, and lifts.
pub fn swipe(tab: BrowserTab, target: Str, from: Point, offsets: [Point]) {
  start = tab.bounding_box(target)
  tab.finger_down(target, from.x, from.y)
  for offset in offsets {
    now = tab.bounding_box(target)
    tab.finger_move(
      target,
      from.x + offset.x + start.x - now.x,
      from.y + offset.y + start.y - now.y,
    )
  }

  tab.finger_up()
}

// All that the page shows, and all that it has saved.
pub fn everything(tab: BrowserTab) -> (Text, Text?, Text?) {
  (tab.screen(), tab.stored(:local, "cases"), tab.stored(:local, "dials"))
}
