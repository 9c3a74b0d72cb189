// The room, which is the same in every home, and where the cat lies in it. Lengths are centimeters.
import json { Json }
import ./calendar { Minute }
import ./sun { Home, sun_at }

pub const tile = 40
pub const columns = 10
pub const rows = 8
pub const half_width = columns * tile / 2
pub const depth = rows * tile

// The window is in the middle of its wall.
pub const window_half_width = 50
pub const window_sill = 45
pub const window_top = 155
pub const window_middle = F64(window_sill + window_top) / 2.0

// A cat's middle can't be any closer to a wall than this.
pub const elbow_room = 15

// A beam that would go further than this is nowhere near the floor.
pub const reach = 10_000

type Length = Int where -reach <= it <= reach

// A point at the level of the floor, measured from the foot of the window. For someone who is
// looking at the window, x runs to the right and y runs toward them.
pub data Spot is Json { x: Length, y: Length }

pub fn Spot.squared_distance(self, other: Spot) -> Int {
  (@x - other.x) * (@x - other.x) + (@y - other.y) * (@y - other.y)
}

pub fn Spot.distance(self, other: Spot) -> F64 { F64(@squared_distance(other)).sqrt() }

pub fn Spot.distance_from_window(self) -> F64 { @distance(Spot { x: 0, y: 0 }) }

// How many degrees high the sun is when the middle of its beam is on this spot.
pub fn Spot.sun_height(self) -> Int {
  window_middle.atan2(@distance_from_window()).to_degrees().round().to_int_clamped()
}

// Whether the spot is on the floor, and at least `margin` from every wall.
pub fn Spot.is_inside(self, margin: u8) -> Bool {
  @x.abs() <= half_width - Int(margin) and margin <= @y <= depth - Int(margin)
}

pub fn Spot.nearest_on_floor(self) -> Spot {
  Spot { x: @x.clamp(-half_width, half_width), y: @y.clamp(0, depth) }
}

// Tiles are named as on a chessboard, with row 1 under the window.
pub fn Spot.tile_name(self) -> Text {
  column = ((@x + half_width) / tile).clamp(0, columns - 1)
  "{column_name(column)}{(@y / tile).clamp(0, rows - 1) + 1}"
}

pub fn column_name(column: Int) -> Str { "ABCDEFGHIJ"[column..column + 1] }

// Where the line from the sun through the middle of the window meets the level of the floor, as if
// there were no walls. It's none when the sun is down, or nearly so.
pub fn beam_at(home: Home, minute: Minute) -> Spot? {
  sun = sun_at(home, minute)
  if sun.up <= 0.0 { return none }
  length = window_middle / sun.up

  Spot {
    x: try (-sun.right * length).round().to_int(low: -reach, high: reach),
    y: try (sun.ahead * length).round().to_int(low: -reach, high: reach),
  }
}

// This gives the floor's 400 by 320 cm and the cat's 15 cm afresh, so that a slip in `is_inside` or
// in a constant can't pass unnoticed.
spec fn is_15_cm_from_every_wall(spot: Spot) -> Bool {
  spot.x + 200 >= 15 and 200 - spot.x >= 15 and spot.y >= 15 and 320 - spot.y >= 15
}

// Where the cat is asleep. It's none when there's no room in the middle of a beam, so it's out.
pub fn nap_at(home: Home, minute: Minute) -> Spot? {
  claim result is none or result == beam_at(home, minute)
  claim (result is not none)
    == (beam_at(home, minute) is some(beam) and is_15_cm_from_every_wall(beam))

  // The cat is never shown asleep at night.
  claim if result is not none { not (sun_at(home, minute).up <= 0.0) }

  beam = try beam_at(home, minute)
  if beam.is_inside(elbow_room) { beam } else { none }
}
