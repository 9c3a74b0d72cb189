// What's on the real room's wall, and outside its window. It's the same in every city and season,
// so that it gives nothing away.
import browser
import ../rules/calendar { Minute }
import ../rules/sun { Sun }
import ./camera { on_wall }
import ./interior { glass, jamb, lintel }
import ./pen { Pen, Point, curve, dot, fill_shape, line, oval, ring, trace_line }

const wood = "#7a4e33"

pub fn paint_furnishings(pen: Pen, minute: Minute) {
  paint_curtains(pen)
  paint_clock(pen, Point(530.0, 78.0), minute)
  paint_shelf(pen)
}

pub fn paint_sky(pen: Pen, sun: Sun) {
  (high, low) = if sun.up > 0.12 {
    ("#7fc0ee", "#e6f5fb")
  } else if sun.up > -0.1 {
    ("#6f79b8", "#ffb987")
  } else {
    ("#0d1433", "#27305e")
  }

  sky = pen.create_linear_gradient(0, 16, 0, 160)
  sky.add_color_stop(0, high)
  sky.add_color_stop(1, low)
  trace_line(pen, glass())
  pen.fill_style = sky
  pen.fill()
  if sun.up > 0.12 {
    for (x, y, across) in [
      (326.0, 60.0, 20.0), (332.0, 54.0, 11.0), (394.0, 118.0, 19.0), (389.0, 112.0, 10.0),
    ] {
      oval(pen, Point(x, y), across, 7.0, "#ffffff")
    }
  }
}

fn paint_curtains(pen: Pen) {
  for way in [-1.0, 1.0] {
    for fold in 0..4 {
      inner = jamb + 5.0 + 6.0 * F64(fold)
      (color, hem) = if fold % 2 == 0 { ("#e5b04e", 30.0) } else { ("#d29a3a", 32.0) }
      fill_shape(pen, on_wall(inner * way, (inner + 6.5) * way, hem, lintel + 7.0), color)
    }
  }

  fill_shape(pen, on_wall(-jamb - 35.0, jamb + 35.0, lintel + 6.0, lintel + 9.0), wood)
}

fn paint_clock(pen: Pen, center: Point, minute: Minute) {
  dot(pen, center + Point(0.0, 3.0), 30.0, "#00000022")
  dot(pen, center, 27.0, "#fffaf0")
  ring(pen, center, 27.0, wood, 4.0)
  for hour in 0..12 { dot(pen, center.toward(F64(hour) * 30.0, 21.0), 1.1, wood) }
  line(pen, [center, center.toward(F64(minute) / 2.0, 12.0)], "#33201a", 3.0)
  line(pen, [center, center.toward(F64(minute) * 6.0, 19.0)], "#33201a", 2.0)
}

fn paint_shelf(pen: Pen) {
  fill_shape(pen, on_wall(-172.0, -104.0, 80.0, 86.0), "#00000018")
  fill_shape(pen, on_wall(-174.0, -102.0, 84.0, 88.0), wood)
  for index, color in ["#b9503f", "#f3e4c6", "#35607f", "#d29a3a"] {
    left = -134.0 + 6.5 * F64(index)
    fill_shape(pen, on_wall(left, left + 6.0, 88.0, 114.0 - F64(index * 3 % 7)), color)
  }

  root = Point(158.0, 86.0)
  for degrees in [-62.0, -32.0, 0.0, 30.0, 60.0] {
    tip = root.toward(degrees, 30.0 - degrees.abs() / 7.0)
    curve(pen, root, root.toward(0.0, 12.0), tip, "#2f6442", 1.5)
    oval(pen, tip, 5.5, 11.0, "#3f8054", tilt: degrees)
  }

  pot = [Point(146.0, 84.0), Point(170.0, 84.0), Point(166.0, 104.0), Point(150.0, 104.0)]
  fill_shape(pen, pot, "#c4683f")
}
