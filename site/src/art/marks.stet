// The player's marks on the floor.
import browser
import ../rules/calendar { clock_text }
import ../rules/fit { Mark, is_snug }
import ../rules/room { beam_at }
import ../rules/sun { Home }
import ./camera { on_floor }
import ./labels { TimeLabel }
import ./pen { Pen, Point, coral, dot, gold, label, line, ring }

const mint = "#7ff0b0"
const shadow = "#1b1720"

pub fn paint_mark(pen: Pen, mark: Mark, color: Str = coral) {
  point = on_floor(mark.spot)
  for (ink, width) in [(shadow[..], 7.0), (color, 4.0)] {
    for arm in [Point(6.5, 5.5), Point(6.5, -5.5)] {
      line(pen, [point - arm, point + arm], ink, width)
    }
  }
}

// The pin leans to one side, and its head fits under the mark's time.
pub fn paint_pin(pen: Pen, mark: Mark) {
  point = on_floor(mark.spot)
  head = point + Point(7.0, -7.0)
  line(pen, [point, head], shadow, 5.0)
  dot(pen, head, 8.5, shadow)
  dot(pen, head, 6.5, gold)
  dot(pen, head - Point(2.0, 2.0), 1.8, "#ffffff")
}

pub fn paint_times(pen: Pen, times: [TimeLabel], color_of: fn(Mark) -> Text) {
  // A time that isn't next to its mark has a line to it, which passes under the other times.
  for time in times {
    cross = on_floor(time.mark.spot)
    offset = time.box.middle - cross
    length = offset.x.hypot(offset.y)
    if length < 30.0 { continue }
    ends = [cross + offset * (9.0 / length), time.box.middle - offset * (9.0 / length)]
    line(pen, ends, shadow, 3.5)
    line(pen, ends, color_of(time.mark), 1.2)
  }

  for time in times {
    label(pen, clock_text(time.mark.minute), time.box.middle, 14, color_of(time.mark), halo: shadow)
  }
}

pub fn color_of_fit(model: Home, mark: Mark) -> Text {
  if is_snug(model, [mark]) { mint } else { coral }
}

// A ring shows where the model's beam is at the mark's time, and a leash ties it to the mark.
pub fn paint_comparison(pen: Pen, model: Home, mark: Mark) {
  color = color_of_fit(model, mark)
  if beam_at(model, mark.minute) is some(beam) {
    end = on_floor(beam.nearest_on_floor())
    pen.set_line_dash([3, 6])
    line(pen, [on_floor(mark.spot), end], color, 2.5)

    // The ring is left dashed if the beam is really beyond the wall.
    if beam.is_inside(0) { pen.set_line_dash(List<F64>()) }
    ring(pen, end, 12.0, color, 2.5)
    pen.set_line_dash(List<F64>())
  }

  paint_mark(pen, mark, color: color)
}
