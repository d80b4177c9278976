// The few shapes that the whole picture is made of.
import browser
import math { tau }
import ../rules/plane { Point, heading, point }

pub type Pen = CanvasRenderingContext2D

pub const ink = "#1c1230"
pub const cream = "#fff6df"
pub const gold = "#ffc629"
pub const red = "#ee3450"
pub const shadow = "#4a1c2a55"

pub data Color { hue: F64, saturation: F64, lightness: F64 }
Color is vector

pub fn hsl(hue: F64, saturation: F64, lightness: F64) -> Color {
  Color { hue, saturation, lightness }
}

pub fn Color.lighter(self, amount: F64) -> Color {
  Color { ..self, lightness: @lightness + amount }
}

pub fn Color.mix(self, other: Color, share: F64) -> Color { self + (other - self) * share }

pub fn Color.css(self) -> Text {
  "hsl({@hue.round()},{@saturation.round()}%,{@lightness.round()}%)"
}

// Sets up the pen of a canvas that has just been sized. `density` is how many of its pixels there
// are to a unit, and `corner` is the point that goes at its top left.
pub fn prepare(pen: Pen, density: F64, corner: Point) {
  pen.scale(density, density)
  pen.translate(-corner.x, -corner.y)
  pen.line_cap = :round
  pen.line_join = :round
}

pub fn trace_path(pen: Pen, points: [Point]) {
  pen.begin_path()
  for corner in points { pen.line_to(corner.x, corner.y) }
}

pub fn polygon(pen: Pen, corners: [Point], color: Str) {
  trace_path(pen, corners)
  pen.fill_style = color
  pen.fill()
}

pub fn line(pen: Pen, points: [Point], width: F64, color: Str) {
  trace_path(pen, points)
  pen.line_width = width
  pen.stroke_style = color
  pen.stroke()
}

// Draws round the shape that was just painted.
pub fn outline(pen: Pen, width: F64, color: Str) {
  pen.close_path()
  pen.line_width = width
  pen.stroke_style = color
  pen.stroke()
}

// A small shape with a line of ink round it.
pub fn cutout(pen: Pen, corners: [(Int, Int)], color: Str) {
  polygon(pen, corners.map(((x, y)) => point(F64(x), F64(y))), color)
  outline(pen, 1.5, ink)
}

pub fn disc(pen: Pen, center: Point, radius: F64, color: Str) {
  oval(pen, center, radius, radius, color)
}

pub fn oval(pen: Pen, center: Point, across: F64, down: F64, color: Str) {
  pen.begin_path()
  pen.ellipse(center.x, center.y, across, down, 0, 0, tau)
  pen.fill_style = color
  pen.fill()
}

// A square, one of whose sides faces along `axis`, which has a length of one.
pub fn square(pen: Pen, center: Point, axis: Point, size: F64, color: Str) {
  pen.fill_style = color
  pen.save()
  pen.transform(axis.x, axis.y, -axis.y, axis.x, center.x, center.y)
  pen.fill_rect(size / -2.0, size / -2.0, size, size)
  pen.restore()
}

// `waist` is how far out its notches are, as a share of the radius.
pub fn star(pen: Pen, center: Point, points: Int, radius: F64, waist: F64, color: Str) {
  corners = List.filled_by(2 * points, corner => {
    spoke = heading(tau * (F64(corner) / F64(2 * points) - 0.25))
    center + spoke * (if corner % 2 == 0 { radius } else { radius * waist })
  })

  polygon(pen, corners, color)
}

// Runs `draw` with its origin at `at`, turned by `angle` and enlarged by `scale`.
pub fn placed(pen: Pen, at: Point, angle: F64, scale: F64, draw: fn()) {
  pen.save()
  pen.translate(at.x, at.y)
  pen.rotate(angle)
  pen.scale(scale, scale)
  draw()
  pen.restore()
}
