// The camera is high up at the back of the room, and looks at the window.
import ../rules/room { Spot, depth, half_width, reach }
import ./pen { Point }

pub const width = 720.0
pub const height = 480.0

// How many pixels a centimeter takes at each end of the floor.
const far_scale = 1.3
const near_scale = width / F64(2 * half_width)

// These follow from the scales, and from where the floor should meet the window's wall.
const skirting_y = 218.0
const camera_distance = F64(depth) * near_scale / (near_scale - far_scale)
const camera_height = (height - skirting_y) / (near_scale - far_scale)
const horizon_y = skirting_y - camera_height * far_scale

// A place in the room, in centimeters. x and y are as in a Spot, and z is the height.
pub data Place { x: F64, y: F64, z: F64 }
pub Place is vector

pub fn Place.new(x: F64, y: F64, z: F64) -> Place { Place { x, y, z } }

pub fn scale_at(y: F64) -> F64 { far_scale * camera_distance / (camera_distance - y) }

pub fn project(place: Place) -> Point {
  Point(width / 2.0, horizon_y) + Point(place.x, camera_height - place.z) * scale_at(place.y)
}

pub fn on_floor(spot: Spot) -> Point { project(Place(F64(spot.x), F64(spot.y), 0.0)) }

// The corners of a rectangle on the window's wall.
pub fn on_wall(left: F64, right: F64, bottom: F64, top: F64) -> List<Point> {
  corners = [(left, bottom), (right, bottom), (right, top), (left, top)]
  corners.map(((x, z)) => project(Place(x, 0.0, z)))
}

// The spot that's under a point of the picture. If the point is on a wall, it's behind that wall.
pub fn spot_under(point: Point) -> Spot {
  scale = (point.y - horizon_y) / camera_height
  x = (point.x - width / 2.0) / scale
  y = camera_distance * (1.0 - far_scale / scale)

  Spot {
    x: x.round().to_int_clamped(low: -reach, high: reach),
    y: y.round().to_int_clamped(low: -reach, high: reach),
  }
}

test "pointing at a spot's picture finds that spot" {
  for x in -half_width..=half_width by 5 {
    for y in 0..=depth { expect spot_under(on_floor(Spot { x, y })) == Spot { x, y } }
  }
}

expect not spot_under(Point(360.0, 100.0)).is_inside(0)
expect not spot_under(Point(10.0, 250.0)).is_inside(0)
