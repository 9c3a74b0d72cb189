// The light that comes through the window, and the patch that it leaves.
import browser
import ../rules/sun { Sun }
import ./camera { Place, project }
import ./interior { back, jamb, lintel, side, sill }
import ./pen { Pen, fill_shape }

const half_bar = 2.0

pub fn is_shining_in(sun: Sun) -> Bool { sun.up > 0.001 and sun.ahead > 0.001 }

fn panes() -> List<List<Place>> {
  middle = (sill + lintel) / 2.0
  var found = List<List<Place>>()
  for (left, right) in [(-jamb, -half_bar), (half_bar, jamb)] {
    for (bottom, top) in [(sill, middle - half_bar), (middle + half_bar, lintel)] {
      corners = [(left, bottom), (right, bottom), (right, top), (left, top)]
      found.push(corners.map(((x, z)) => Place(x, 0.0, z)))
    }
  }

  found
}

fn ray(sun: Sun) -> Place { Place(-sun.right, sun.ahead, -sun.up) }

// The part of a flat, convex shape in which `room_left` isn't negative.
fn trimmed(corners: [Place], room_left: fn(Place) -> F64) -> List<Place> {
  var kept = List<Place>()
  for index, corner in corners {
    next = corners[(index + 1) % corners.size]
    (here, there) = (room_left(corner), room_left(next))
    if here >= 0.0 { kept.push(corner) }
    if (here < 0.0) != (there < 0.0) {
      kept.push(corner + (next - corner) * (here / (here - there)))
    }
  }

  kept
}

fn patch_on_floor(pane: [Place], sun: Sun) -> List<Place> {
  var patch = pane.map(corner => corner + ray(sun) * (corner.z / sun.up))
  patch = trimmed(patch, place => side - place.x)
  patch = trimmed(patch, place => side + place.x)
  trimmed(patch, place => back - place.y)
}

fn patch_on_wall(pane: [Place], sun: Sun) -> List<Place> {
  heading = ray(sun)
  if heading.x.abs() < 0.001 { return [] }
  wall = side.copysign(heading.x)
  patch = pane.map(corner => corner + heading * ((wall - corner.x) / heading.x))
  trimmed(trimmed(patch, place => place.z), place => back - place.y)
}

pub fn paint_patch(pen: Pen, sun: Sun, color: Str) {
  if not is_shining_in(sun) { return }
  for pane in panes() {
    fill_shape(pen, patch_on_floor(pane, sun).map(project), color)
    fill_shape(pen, patch_on_wall(pane, sun).map(project), color)
  }
}

// Where the light that enters at `start` first meets the floor or a wall.
fn landing(start: Place, sun: Sun) -> Place {
  heading = ray(sun)
  to_wall = (side.copysign(heading.x) - start.x) / heading.x
  start + heading * min(to_wall, min(start.z / sun.up, back / sun.ahead))
}

// The glow in the air is made of faint sheets of light, which add up where they overlap.
pub fn paint_shaft(pen: Pen, sun: Sun) {
  if not is_shining_in(sun) { return }
  for step in 0..=6 {
    share = F64(step) / 6.0
    (x, z) = (jamb * (2.0 * share - 1.0), sill + (lintel - sill) * share)
    paint_sheet(pen, sun, Place(-jamb, 0.0, z), Place(jamb, 0.0, z))
    paint_sheet(pen, sun, Place(x, 0.0, sill), Place(x, 0.0, lintel))
  }
}

fn paint_sheet(pen: Pen, sun: Sun, from: Place, to: Place) {
  fill_shape(pen, [from, to, landing(to, sun), landing(from, sun)].map(project), "#ffe6b30a")
}
