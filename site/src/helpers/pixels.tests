// Where things are in the page's pictures, and what color they have.
import test_tabs { BrowserTab, TestColor, role }
import ../art/camera { on_floor }
import ../art/pen { Point }
import ../rules/room { Spot }

// Where a spot on the floor is shown, in pixels from the corner of a room's picture.
pub fn pixel_of(tab: BrowserTab, picture: Str, x: Int, y: Int) -> Point {
  on_floor(Spot { x, y }) * (tab.bounding_box(role(:img, picture)).width / camera.width)
}

pub fn floor_color(tab: BrowserTab, picture: Str, x: Int, y: Int) -> TestColor {
  pixel = pixel_of(tab, picture, x, y)
  tab.color_at(role(:img, picture), pixel.x, pixel.y)
}

pub fn hex(color: TestColor) -> Text { "#{color.r.hex(2)}{color.g.hex(2)}{color.b.hex(2)}" }
