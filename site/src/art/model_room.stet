// The model room is drawn as a blueprint.
import browser
import ../rules/calendar { Minute }
import ../rules/fit { Mark }
import ../rules/sun { Home, sun_at }
import ../rules/track { Nap, stretches_of }
import ./camera { on_floor }
import ./interior { Finish, glass, paint_floor, paint_frame, paint_walls }
import ./labels { TimeLabel, place_hour }
import ./marks { color_of_fit, paint_comparison, paint_pin, paint_times }
import ./pen { Pen, Point, blueprint, chalk, dot, fill_shape, gold, label, line }
import ./sunlight { is_shining_in, paint_patch, paint_shaft }

const finish = Finish {
  wall: "#1d4272",
  side_wall: "#153156",
  trim: "#6f9bcb",
  light_tile: "#22508a",
  dark_tile: "#1e487d",
  grout: "#4f7fb5",
  lettering: "#a9c6e6",
}

pub data ModelRoom {
  home: Home,
  minute: Minute,
  marks: List<Mark>,
  times: List<TimeLabel>,
  pinned_mark: Mark?,
}

pub fn paint_model_room(pen: Pen, model: ModelRoom) {
  // The model is lit by the sun of its own home and minute, just as a snapshot is.
  claim paint_patch called
  claim before paint_patch(_, light, _) { identical(light, sun_at(model.home, model.minute)) }
  claim before paint_shaft(_, light) { identical(light, sun_at(model.home, model.minute)) }

  sun = sun_at(model.home, model.minute)
  paint_walls(pen, finish)
  paint_floor(pen, finish)
  fill_shape(pen, glass(), if is_shining_in(sun) { "#ffe9b0" } else { "#12294a" })
  paint_frame(pen, finish)
  paint_patch(pen, sun, "#ffd880d0")
  paint_shaft(pen, sun)
  for stretch in stretches_of(model.home) { paint_stretch(pen, stretch, model.times) }
  for mark in model.marks { paint_comparison(pen, model.home, mark) }
  if model.pinned_mark is some(mark) { paint_pin(pen, mark) }
  paint_times(pen, model.times, mark => if mark == model.pinned_mark {
    gold
  } else {
    color_of_fit(model.home, mark)
  })
}

fn paint_stretch(pen: Pen, naps: [Nap], times: [TimeLabel]) {
  points = path_of(naps)
  line(pen, points, blueprint, 5.0)
  line(pen, points, chalk, 2.0)
  for nap in naps.filter(it => it.minute % 60 == 0) {
    point = on_floor(nap.spot)
    dot(pen, point, 3.5, chalk)
    box = place_hour(point, times) else continue
    label(pen, "{12 + nap.minute / 60}", box.middle, 13, chalk, halo: blueprint)
  }
}

// Spots are rounded to centimeters, so a line through every one of them would look ragged.
pub fn path_of(naps: [Nap]) -> List<Point> {
  var points = List<Point>()
  for index, nap in naps {
    if index % 15 == 0 or index == naps.size - 1 { points.push(on_floor(nap.spot)) }
  }

  points
}
