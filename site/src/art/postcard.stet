// The postcard that introduces a cat, before there's any snapshot of it.
import browser
import ../rules/deal { Coat }
import ./camera
import ./cat { paint_cat }
import ./pen { Pen, Point, dot, fill_shape, label, oval, ring }

const paper = "#f7d794"
const ink = "#8a4522"

pub fn paint_postcard(pen: Pen, coat: Coat) {
  pen.fill_style = paper
  pen.fill_rect(0, 0, camera.width, camera.height)
  bed = Point(490.0, 330.0)
  for ray in 0..18 {
    degrees = F64(ray) * 20.0
    fill_shape(pen, [bed, bed.toward(degrees, 700.0), bed.toward(degrees + 10.0, 700.0)], "#fbe3ac")
  }

  oval(pen, bed + Point(0.0, 45.0), 205.0, 88.0, "#fff4d2")
  paint_cat(pen, coat, bed, 5.4)
  for step in 0..3 {
    label(pen, "z", Point(430.0, 212.0) + Point(24.0, -32.0) * F64(step), 22 + 9 * step, ink)
  }

  paint_stamp(pen)
}

fn paint_stamp(pen: Pen) {
  pen.save()
  pen.translate(600, 22)
  pen.rotate(0.08)
  pen.fill_style = "#fffaf0"
  pen.fill_rect(0, 0, 96, 96)
  for along in 0..=96 by 12 {
    for edge in [0.0, 96.0] {
      dot(pen, Point(F64(along), edge), 3.5, paper)
      dot(pen, Point(edge, F64(along)), 3.5, paper)
    }
  }

  pen.fill_style = "#35607f"
  pen.fill_rect(10, 10, 76, 76)
  label(pen, "?", Point(48.0, 52.0), 52, "#fffaf0")
  ring(pen, Point(-4.0, 78.0), 32.0, "#8a452277", 2.0)
  ring(pen, Point(-4.0, 78.0), 25.0, "#8a452277", 1.0)
  pen.restore()
}
