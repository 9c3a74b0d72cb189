// What a mouse or a finger does, where it matters just where it lands.
import test_tabs { BrowserTab, css }
import ../art/pen { Point }
import ./pixels { Canvas, floor_point, pixel_of }

// The pixel counts from the target's corner.
pub fn click_at(tab: BrowserTab, target: Str, pixel: Point) {
  tab.point_at(target, pixel.x, pixel.y)
  tab.pointer_down()
  tab.pointer_up()
}

pub fn click_in(tab: BrowserTab, canvas: Canvas, point: Point) {
  click_at(tab, canvas.target, pixel_of(tab, canvas, point))
}

pub fn click_floor(tab: BrowserTab, x: Int, y: Int) { click_in(tab, :snapshot, floor_point(x, y)) }

pub fn middle_of(tab: BrowserTab, target: Str) -> Point {
  box = tab.bounding_box(target)
  Point(box.x + box.width / 2.0, box.y + box.height / 2.0)
}

// A step names a point of an element, and an open dialog is all that it can reach.
fn in_front(tab: BrowserTab, on_screen: Point) -> (Text, Point) {
  front = css(if tab.count(css("dialog[open]")) == 0 { "html" } else { "dialog[open]" })
  box = tab.bounding_box(front)
  (front, on_screen - Point(box.x, box.y))
}

// These go to a place on the screen, as a hand does, whatever has come to be there.
pub fn point_to(tab: BrowserTab, place: Point) {
  (front, point) = in_front(tab, place)
  tab.point_at(front, point.x, point.y)
}

pub type Hand = mouse | finger

pub fn press_at(tab: BrowserTab, hand: Hand, place: Point) {
  (front, point) = in_front(tab, place)
  match hand {
    :mouse => click_at(tab, front, point)
    :finger => {
      tab.finger_down(front, point.x, point.y)
      tab.finger_up()
    }
  }
}

// A finger comes down on a point of the target, goes by these offsets on the screen, and lifts.
pub fn swipe(tab: BrowserTab, target: Str, from: Point, offsets: [Point]) {
  start = tab.bounding_box(target)
  tab.finger_down(target, from.x, from.y)
  for offset in offsets {
    now = tab.bounding_box(target)
    tab.finger_move(
      target,
      from.x + offset.x + start.x - now.x,
      from.y + offset.y + start.y - now.y,
    )
  }

  tab.finger_up()
}

pub fn scroll_page(tab: BrowserTab, down: F64) { tab.scroll_by(css(".clues"), 0.0, down) }

pub fn scroll_to_foot(tab: BrowserTab) { scroll_page(tab, 5000.0) }
