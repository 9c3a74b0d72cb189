// Where the marks' times and the hour numbers go, so that they don't run into each other.
import ../rules/fit { Mark }
import ./camera { on_floor }
import ./pen { Point }

// `reach` is half of the box's width and height.
pub data Box { middle: Point, reach: Point }
pub data TimeLabel { mark: Mark, box: Box }

// The first two allow for a wide font, and for its halo.
const time_reach = Point(25.0, 8.5)
const hour_reach = Point(11.0, 7.5)
const cross_reach = Point(9.0, 8.0)
const ring_reach = Point(12.0, 12.0)

// The places to try, best first, as offsets from a mark's cross and from an hour's dot. A time
// would rather be over its mark, since the hour numbers are under the track.
const time_offsets = [-23.0, 23.0, 0.0, -41.0, 41.0, -59.0, 59.0, -77.0, 77.0]
  .flat_map(y => List.filled_by(11, step => Point(F64(step - 5) * 14.0, y)))
  .sorted_by(it => (it.x.hypot(it.y) + (if it.y > 0.0 { 8.0 } else { 0.0 })).to_int_clamped())

const hour_offsets = [13.0, 23.0, -13.0, -23.0].flat_map(y => [10.0, -10.0].map(x => Point(x, y)))

fn Box.overlaps(self, other: Box) -> Bool {
  (@middle.x - other.middle.x).abs() < @reach.x + other.reach.x
    and (@middle.y - other.middle.y).abs() < @reach.y + other.reach.y
}

fn Box.is_in_picture(self) -> Bool {
  @reach.x <= @middle.x <= camera.width - @reach.x and @middle.y <= camera.height - @reach.y
}

fn first_free(near: Point, offsets: [Point], reach: Point, taken: [Box]) -> Box? {
  for offset in offsets {
    box = Box { middle: near + offset, reach }
    if box.is_in_picture() and not taken.any(other => box.overlaps(other)) { return box }
  }

  none
}

// A mark has no time if there's no room left near it. The times go by the marks alone, so that they
// keep still while the dials are turned.
pub fn place_times(marks: [Mark]) -> List<TimeLabel> {
  var taken = marks.map(mark => Box { middle: on_floor(mark.spot), reach: cross_reach })
  var times = List<TimeLabel>()
  for mark in marks {
    box = first_free(on_floor(mark.spot), time_offsets, time_reach, taken) else continue
    taken.push(box)
    times.push(TimeLabel { mark, box })
  }

  times
}

// An hour's number gives way to the times and their marks, and is none if they're all round its
// dot.
pub fn place_hour(dot: Point, times: [TimeLabel]) -> Box? {
  rings = times.map(time => Box { middle: on_floor(time.mark.spot), reach: ring_reach })
  first_free(dot, hour_offsets, hour_reach, times.map(time => time.box) + rings)
}
