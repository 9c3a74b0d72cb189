// Where things are in the page's pictures, and what color they have. A point is in the units that a
// picture is painted in, and a pixel is on the screen. Both count from the picture's corner.
import test_tabs { BrowserTab, TestColor, css, role }
import ../art/camera { on_floor }
import ../art/chart
import ../art/pen { Point }
import ../art/wheels
import ../art/world
import ../rules/cities { City }
import ../rules/room { Spot }

pub table Canvas | target: Text                               | width: F64 {
  snapshot       | role(:img, "The snapshot")                 | camera.width
  model_room     | role(:img, "The model room")               | camera.width
  parade         | role(:img, "A year of naps")               | camera.width
  strip          | role(:img, "The hours of each day's naps") | camera.width
  chart          | role(:img, "Homes that fit the marks")     | chart.width
  map_of_cats    | role(:img, "A map of their homes")         | world.width
  latitude_dial  | css(".latitude canvas")                    | world.width
  date_dial      | css(".date canvas")                        | wheels.size
  window_dial    | css(".window canvas")                      | wheels.size
}

pub fn pixel_of(tab: BrowserTab, canvas: Canvas, point: Point) -> Point {
  point * (tab.bounding_box(canvas.target).width / canvas.width)
}

pub fn color_in(tab: BrowserTab, canvas: Canvas, point: Point) -> TestColor {
  pixel = pixel_of(tab, canvas, point)
  tab.color_at(canvas.target, pixel.x, pixel.y)
}

pub fn hex(color: TestColor) -> Text { "#{color.r.hex(2)}{color.g.hex(2)}{color.b.hex(2)}" }

pub fn floor_point(x: Int, y: Int) -> Point { on_floor(Spot { x, y }) }

pub fn floor_color(tab: BrowserTab, room: Canvas, x: Int, y: Int) -> TestColor {
  color_in(tab, room, floor_point(x, y))
}

// Both maps run from 180°W to 180°E, and from 80°N to 80°S. This says so afresh, so that a slip in
// art/world.stet can't pass unnoticed.
pub fn map_point(longitude: Int, latitude: Int) -> Point {
  Point(world.width * F64(180 + longitude) / 360.0, world.height * F64(80 - latitude) / 160.0)
}

pub fn city_point(city: City) -> Point { map_point(city.longitude, city.latitude) }
