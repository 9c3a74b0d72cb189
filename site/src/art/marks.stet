// The player's marks on the floor.
import browser
import ../rules/calendar { clock_text }
import ../rules/fit { Mark, is_snug }
import ../rules/room { beam_at }
import ../rules/sun { Home }
import ./camera { on_floor }
import ./pen { Pen, Point, coral, label, line, ring }

const mint = "#7ff0b0"
const shadow = "#1b1720"

pub fn paint_mark(pen: Pen, mark: Mark, color: Str = coral) {
  point = on_floor(mark.spot)
  for (ink, width) in [(shadow[..], 7.0), (color, 4.0)] {
    for arm in [Point(6.5, 5.5), Point(6.5, -5.5)] {
      line(pen, [point - arm, point + arm], ink, width)
    }
  }
}

pub fn paint_mark_time(pen: Pen, mark: Mark, color: Str = "#ffffff") {
  label(
    pen,
    clock_text(mark.minute),
    on_floor(mark.spot) - Point(0.0, 23.0),
    14,
    color,
    halo: shadow,
  )
}

// A ring shows where the model's beam is at the mark's time, and a leash ties it to the mark.
pub fn paint_comparison(pen: Pen, model: Home, mark: Mark) {
  color = if is_snug(model, [mark]) { mint } else { coral }
  if beam_at(model, mark.minute) is some(beam) {
    end = on_floor(beam.nearest_on_floor())
    pen.set_line_dash([3, 6])
    line(pen, [on_floor(mark.spot), end], color, 2.5)

    // The ring is left dashed if the beam is really beyond the wall.
    if beam.is_inside(0) { pen.set_line_dash(List<F64>()) }
    ring(pen, end, 12.0, color, 2.5)
    pen.set_line_dash(List<F64>())
  }

  paint_mark(pen, mark, color: color)
  paint_mark_time(pen, mark, color: color)
}
