// A sleeping cat. It's drawn in centimeters, around the point that it lies on.
import browser
import ../rules/deal { Coat }
import ./pen { Pen, Point, curve, fill_shape, line, outline, oval, stroke, trace_line }

// `points` is the color of the ears and the tail, and `bib` that of the muzzle and the paws.
data Fur {
  body: Literal,
  points: Literal,
  bib: Literal,
  eyes: Literal = "#3a2418",
  stripes: Literal? = none,
  patches: Literal? = none,
}

const edge = "#33201a"

fn fur_of(coat: Coat) -> Fur {
  match coat {
    :ginger => Fur { body: "#ee9440", points: "#dd7a2a", bib: "#fff3df", stripes: "#c2611c" }
    :tuxedo => Fur { body: "#3b3742", points: "#302c37", bib: "#ffffff", eyes: "#d9d2e0" }
    :silver => Fur { body: "#b0b3bd", points: "#9195a3", bib: "#f6f5f7", stripes: "#686c7c" }
    :calico => Fur { body: "#fff6ea", points: "#463a38", bib: "#ffffff", patches: "#e88a38" }
    :siamese => Fur { body: "#f0dfc4", points: "#5e453a", bib: "#8d6d5b" }
    :brown => Fur { body: "#a67c52", points: "#87603c", bib: "#f1e2ca", stripes: "#573b24" }
    :black => Fur { body: "#35303b", points: "#2a2630", bib: "#4a4453", eyes: "#d9d2e0" }
  }
}

// `pose` can be any number, and decides which way the cat faces and where its tail is.
pub fn paint_cat(pen: Pen, coat: Coat, center: Point, scale: F64, pose: Int = 0) {
  fur = fur_of(coat)
  pen.save()
  pen.translate(center.x, center.y)
  pen.scale(if pose.floor_mod(2) == 0 { scale } else { -scale }, scale)
  oval(pen, Point(0.0, 8.0), 30.0, 13.0, "#3a1c1040")
  paint_body(pen, fur)
  paint_tail(pen, fur, pose.floor_mod(3) == 2)
  blob(pen, Point(-21.0, 13.0), 5.5, 3.2, fur.bib)
  blob(pen, Point(-10.0, 14.0), 5.5, 3.2, fur.bib)
  pen.translate(-14, 3)
  pen.rotate(-0.22)
  paint_head(pen, fur)
  pen.restore()
}

fn blob(pen: Pen, center: Point, across: F64, down: F64, color: Str) {
  oval(pen, center, across, down, color)
  stroke(pen, edge, 0.7)
}

fn paint_body(pen: Pen, fur: Fur) {
  pen.save()
  pen.translate(0, 14)
  blob(pen, Point(2.0, -16.0), 24.0, 17.0, fur.body)
  pen.clip()
  if fur.stripes is some(color) {
    for x in [-11.0, -4.0, 3.0, 10.0, 17.0] {
      curve(pen, Point(x, -34.0), Point(x + 6.0, -28.0), Point(x + 4.0, -22.0), color, 2.6)
    }
  }

  if fur.patches is some(color) {
    oval(pen, Point(-2.0, -28.0), 12.0, 10.0, color)
    oval(pen, Point(20.0, -21.0), 9.0, 10.0, fur.points)
  }

  oval(pen, Point(0.0, 2.0), 28.0, 9.0, "#3a1c1022")
  curve(pen, Point(19.0, -17.0), Point(5.0, -19.0), Point(6.0, -4.0), "#33201a77", 0.7)
  pen.restore()
}

fn paint_tail(pen: Pen, fur: Fur, is_stretched: Bool) {
  trace_line(pen, [Point(23.0, 2.0)])
  if is_stretched {
    pen.bezier_curve_to(29, 17, 42, 14, 39, 2)
  } else {
    pen.bezier_curve_to(27, 16, 10, 19, -1, 15)
  }

  stroke(pen, edge, 7.8)
  stroke(pen, fur.points, 6.4)
}

fn paint_head(pen: Pen, fur: Fur) {
  for way in [-1.0, 1.0] {
    ear = [Point(11.5 * way, -2.0), Point(11.0 * way, -15.0), Point(2.0 * way, -9.0)]
    fill_shape(pen, ear, fur.points)
    outline(pen, ear, edge, 0.7)
    fill_shape(pen, ear.map(corner => (corner + Point(9.0 * way, -9.0)) / 2.0), "#f0a9a0")
  }

  blob(pen, Point(0.0, 0.0), 13.0, 10.3, fur.body)
  if fur.patches is some(color) { oval(pen, Point(-5.5, -3.0), 6.0, 5.5, color) }
  if fur.stripes is some(color) {
    for x in [-3.0, 0.0, 3.0] {
      line(pen, [Point(x, -8.8), Point(x * 0.7, -5.0)], color, 1.3)
    }
  }

  oval(pen, Point(0.0, 5.0), 6.0, 4.6, fur.bib)
  fill_shape(pen, [Point(-1.6, 2.4), Point(1.6, 2.4), Point(0.0, 4.4)], "#e2807c")
  for way in [-1.0, 1.0] {
    curve(pen, Point(3.0 * way, -0.5), Point(5.7 * way, 2.2), Point(8.4 * way, -0.7), fur.eyes, 0.9)
    curve(pen, Point(0.0, 4.4), Point(1.0 * way, 6.8), Point(3.0 * way, 5.4), edge, 0.45)
    line(pen, [Point(7.0 * way, 4.0), Point(17.0 * way, 3.0)], "#fffaf0", 0.3)
    line(pen, [Point(7.0 * way, 5.3), Point(16.5 * way, 7.0)], "#fffaf0", 0.3)
  }
}
