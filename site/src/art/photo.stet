// The real room, as a snapshot shows it.
import browser
import ../rules/calendar { Minute }
import ../rules/deal { Coat }
import ../rules/fit { Mark }
import ../rules/room { Spot, nap_at }
import ../rules/sun { Home, sun_at }
import ./camera { on_floor, scale_at }
import ./cat { paint_cat }
import ./furnishings { paint_furnishings, paint_sky }
import ./interior { Finish, paint_floor, paint_frame, paint_walls }
import ./labels { place_times }
import ./marks { paint_mark, paint_times }
import ./pen { Pen }
import ./sunlight { paint_patch, paint_shaft }

const finish = Finish {
  wall: "#a9c4ad",
  side_wall: "#8dab96",
  trim: "#fbf3e4",
  light_tile: "#e3c39b",
  dark_tile: "#c98a63",
  grout: "#93664c",
  lettering: "#5c3826",
}

pub data Photo { home: Home, minute: Minute, coat: Coat, marks: List<Mark> = [] }

pub fn paint_photo(pen: Pen, photo: Photo) {
  // A snapshot is lit by the sun of its own home and minute, just as the model room is.
  claim paint_patch called
  claim before paint_patch(_, sun, _) { identical(sun, sun_at(photo.home, photo.minute)) }
  claim before paint_shaft(_, sun) { identical(sun, sun_at(photo.home, photo.minute)) }

  // It shows the cat if it's in, and where it's asleep.
  claim paint_cat_on_floor.calls.size
    == if nap_at(photo.home, photo.minute) is none { 0 } else { 1 }
  claim before paint_cat_on_floor(_, _, spot, _) { nap_at(photo.home, photo.minute) == spot }

  paint_real_room(pen, photo.home, photo.minute)
  if nap_at(photo.home, photo.minute) is some(spot) {
    paint_cat_on_floor(pen, photo.coat, spot, photo.minute / 50)
  }

  for mark in photo.marks { paint_mark(pen, mark) }
  others = place_times(photo.marks).filter(time => time.mark.minute != photo.minute)
  paint_times(pen, others, _ => "#ffffff")
}

pub fn paint_cat_on_floor(pen: Pen, coat: Coat, spot: Spot, pose: Int) {
  paint_cat(pen, coat, on_floor(spot), 0.9 * scale_at(F64(spot.y)), pose: pose)
}

pub fn paint_real_room(pen: Pen, home: Home, minute: Minute) {
  sun = sun_at(home, minute)
  paint_walls(pen, finish)
  paint_floor(pen, finish)
  paint_furnishings(pen, minute)
  paint_shade(pen, (0.45 - 2.0 * sun.up).clamp(0.1, 0.65))
  paint_sky(pen, sun)
  paint_frame(pen, finish)

  // The first coat brightens the tiles' own colors, and the second warms them.
  pen.global_composite_operation = :overlay
  paint_patch(pen, sun, "#fff3c8")
  pen.global_composite_operation = :source_over
  paint_patch(pen, sun, "#fff0b088")
  paint_shaft(pen, sun)
}

// The room is darker the further it is from the window.
fn paint_shade(pen: Pen, darkness: F64) {
  shade = pen.create_radial_gradient(360, 130, 80, 360, 130, 520)
  shade.add_color_stop(0, "rgb(40 24 60 / {darkness})")
  shade.add_color_stop(1, "rgb(40 24 60 / {darkness + 0.3})")
  pen.fill_style = shade
  pen.fill_rect(0, 0, camera.width, camera.height)
}
