// Shorthands for the canvas, which every picture uses.
import browser
import math { tau }

pub type Pen = CanvasRenderingContext2D

// A point on a canvas, with y pointing down.
pub data Point { x: F64, y: F64 }
pub Point is vector

pub fn Point.new(x: F64, y: F64) -> Point { Point { x, y } }

// The point that's `distance` away, at an angle that's measured clockwise from straight up.
pub fn Point.toward(self, degrees: F64, distance: F64) -> Point {
  self + Point(degrees.to_radians().sin(), -degrees.to_radians().cos()) * distance
}

pub const gold = "#ffcf6b"
pub const coral = "#ff6f61"
pub const chalk = "#eaf4ff"
pub const faint_chalk = "#9dbbdc"
pub const blueprint = "#17365d"
pub const shading = "#0c0a10b8"

pub fn trace_line(pen: Pen, points: [Point]) {
  pen.begin_path()
  for point in points { pen.line_to(point.x, point.y) }
}

pub fn fill_shape(pen: Pen, corners: [Point], color: Str) {
  trace_line(pen, corners)
  pen.fill_style = color
  pen.fill()
}

pub fn stroke(pen: Pen, color: Str, width: F64) {
  pen.stroke_style = color
  pen.line_width = width
  pen.stroke()
}

pub fn line(pen: Pen, points: [Point], color: Str, width: F64) {
  trace_line(pen, points)
  stroke(pen, color, width)
}

pub fn outline(pen: Pen, corners: [Point], color: Str, width: F64) {
  trace_line(pen, corners)
  pen.close_path()
  stroke(pen, color, width)
}

pub fn curve(pen: Pen, from: Point, bend: Point, to: Point, color: Str, width: F64) {
  trace_line(pen, [from])
  pen.quadratic_curve_to(bend.x, bend.y, to.x, to.y)
  stroke(pen, color, width)
}

pub fn oval(pen: Pen, center: Point, across: F64, down: F64, color: Str, tilt: F64 = 0.0) {
  pen.begin_path()
  pen.ellipse(center.x, center.y, across, down, tilt.to_radians(), 0, tau)
  pen.fill_style = color
  pen.fill()
}

pub fn dot(pen: Pen, center: Point, radius: F64, color: Str) {
  oval(pen, center, radius, radius, color)
}

pub fn ring(pen: Pen, center: Point, radius: F64, color: Str, width: F64) {
  pen.begin_path()
  pen.arc(center.x, center.y, radius, 0, tau)
  stroke(pen, color, width)
}

// A `halo` is an outline that keeps the text readable on a busy background.
pub fn label(pen: Pen, text: Str, center: Point, size: Int, color: Str, halo: Str? = none) {
  pen.font = "600 {size}px system-ui, sans-serif"
  pen.text_align = :center
  pen.text_baseline = :middle
  if halo is some(halo_color) {
    pen.stroke_style = halo_color
    pen.line_width = 4
    pen.stroke_text(text, center.x, center.y)
  }

  pen.fill_style = color
  pen.fill_text(text, center.x, center.y)
}
