// The latitude dial, which is a map of the world.
import browser
import ../rules/cities { City }
import ../rules/sun { Home, Latitude, declination, max_latitude }
import ./pen {
  Pen, Point, blueprint, chalk, coral, dot, fill_shape, gold, label, line, ring, shading, stroke,
}

pub const width = 294.0
pub const height = 140.0
const top_latitude = 80

// Each line is a rough sketch of a coast: a name, and then pairs of longitude and latitude.
const sketches: Str = embed "coasts.txt"
const coasts = sketches.lines().map(it => it.split(' ').list()[1..].map(pair => read_corner(pair)))

fn read_corner(pair: Str) -> Point {
  [longitude, latitude] = pair.split(',').list().filter_map(it => it.to_float()) else {
    panic("a corner of a coast isn't two numbers")
  }

  on_map(longitude, latitude)
}

fn on_map(longitude: F64, latitude: F64) -> Point {
  Point(width * (0.5 + longitude / 360.0), height * (1.0 - latitude / F64(top_latitude)) / 2.0)
}

pub fn latitude_at(point: Point) -> Latitude {
  degrees = F64(top_latitude) * (1.0 - 2.0 * point.y / height)
  degrees.round().to_int_clamped(low: -max_latitude, high: max_latitude)
}

fn parallel(latitude: F64) -> List<Point> { [on_map(-180.0, latitude), on_map(180.0, latitude)] }

pub fn paint_world(pen: Pen) {
  pen.fill_style = blueprint
  pen.fill_rect(0, 0, width, height)
  for coast in coasts { fill_shape(pen, coast, "#3f70a8") }
  line(pen, parallel(0.0), "#ffffff30", 0.6)
}

// The bands are filled as one shape, so that no seams show between them.
fn shade_other_latitudes(pen: Pen, holding: [Latitude]) {
  pen.begin_path()
  for latitude in -top_latitude..=top_latitude {
    if holding.any(it => it == latitude) { continue }
    pen.rect(0, on_map(0.0, F64(latitude) + 0.5).y, width, height / F64(2 * top_latitude))
  }

  pen.fill_style = shading
  pen.fill()
}

// The dashed line is where the sun is overhead at noon. `holding` is none if there's no pinned
// mark.
pub fn paint_latitude(pen: Pen, home: Home, city: City, holding: List<Latitude>?) {
  paint_world(pen)
  if holding is some(latitudes) { shade_other_latitudes(pen, latitudes) }
  overhead = declination(home.day)
  pen.set_line_dash([2, 4])
  line(pen, parallel(overhead), gold, 1.0)
  pen.set_line_dash(List<F64>())
  dot(pen, on_map(-150.0, overhead), 4.5, gold)
  line(pen, parallel(F64(home.latitude)), chalk, 1.5)
  dot(pen, on_map(-172.0, F64(home.latitude)), 6.0, chalk)

  point = paint_city_dot(pen, city, 3.5)
  below = if point.y < 24.0 { 13.0 } else { -12.0 }
  caption = Point(point.x.clamp(45.0, width - 35.0), point.y + below)
  label(pen, city.title, caption, 11, chalk, halo: blueprint)
}

pub fn paint_city_dot(pen: Pen, city: City, radius: F64) -> Point {
  point = on_map(F64(city.longitude), F64(city.latitude))
  dot(pen, point, radius, coral)
  stroke(pen, chalk, radius / 3.0)
  point
}

pub fn paint_hollow_city_dot(pen: Pen, city: City, radius: F64) {
  ring(pen, on_map(F64(city.longitude), F64(city.latitude)), radius, chalk, radius / 3.0)
}

test "pointing at a latitude's line picks that latitude" (latitude: Latitude) {
  expect latitude_at(on_map(0.0, F64(latitude))) == latitude
}
