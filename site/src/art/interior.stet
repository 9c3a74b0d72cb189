// The walls, the floor and the window's frame, which the real room and the model have in common.
import browser
import ../rules/room { Spot, column_name, columns, rows, tile }
import ./camera { Place, on_floor, on_wall, project }
import ./pen { Pen, Point, fill_shape, label, line, outline }

pub data Finish {
  wall: Literal,
  side_wall: Literal,
  trim: Literal,
  light_tile: Literal,
  dark_tile: Literal,
  grout: Literal,
  lettering: Literal,
}

pub const side = F64(room.half_width)
pub const back = F64(room.depth)
pub const jamb = F64(room.window_half_width)
pub const sill = F64(room.window_sill)
pub const lintel = F64(room.window_top)

pub fn paint_walls(pen: Pen, finish: Finish) {
  pen.fill_style = finish.side_wall
  pen.fill_rect(0, 0, camera.width, camera.height)
  fill_shape(pen, on_wall(-side, side, 0.0, 200.0), finish.wall)

  corners = [(-side, back + 20.0), (-side, 0.0), (side, 0.0), (side, back + 20.0)]
  fill_shape(pen, corners.map(((x, y)) => project(Place(x, y, 9.0))), finish.trim)
}

pub fn paint_floor(pen: Pen, finish: Finish) {
  for row in 0..rows {
    for column in 0..columns {
      steps = [(0, 0), (1, 0), (1, 1), (0, 1)]
      corners = steps.map(((right, down)) => tile_corner(column + right, row + down))
      is_light = (row + column) % 2 == 0
      fill_shape(pen, corners, if is_light { finish.light_tile } else { finish.dark_tile })
      outline(pen, corners, finish.grout, 1.0)
    }
  }

  for column in 0..columns {
    middle = (tile_corner(column, rows) + tile_corner(column + 1, rows)) / 2.0
    label(pen, column_name(column), middle - Point(0.0, 10.0), 13, finish.lettering)
  }

  for row in 0..rows {
    middle = (tile_corner(0, row) + tile_corner(0, row + 1)) / 2.0
    label(pen, "{row + 1}", middle + Point(11.0, 0.0), 13, finish.lettering)
  }
}

fn tile_corner(column: Int, row: Int) -> Point {
  on_floor(Spot { x: column * tile - room.half_width, y: row * tile })
}

pub fn glass() -> List<Point> { on_wall(-jamb, jamb, sill, lintel) }

// The bars cross in the middle of the window, so their shadows cross on the cat.
pub fn paint_frame(pen: Pen, finish: Finish) {
  middle = (sill + lintel) / 2.0
  outline(pen, glass(), finish.trim, 6.0)
  line(pen, [Place(0.0, 0.0, sill), Place(0.0, 0.0, lintel)].map(project), finish.trim, 4.0)
  line(pen, [Place(-jamb, 0.0, middle), Place(jamb, 0.0, middle)].map(project), finish.trim, 4.0)
  fill_shape(pen, on_wall(-jamb - 6.0, jamb + 6.0, sill - 9.0, sill), "#00000022")
  fill_shape(pen, on_wall(-jamb - 8.0, jamb + 8.0, sill - 6.0, sill), finish.trim)
}
