// Paints the harvest bunting.
import browser
import ../rules/bunting { Bunting, last_knot }
import ../rules/plane { angle_of, point }
import ../rules/stage { Room, Stage }
import ./pen { Color, Pen, cream, hsl, ink, line, outline, placed, polygon }

const flag_colors = [
  hsl(354.0, 80.0, 55.0),
  hsl(44.0, 98.0, 56.0),
  hsl(272.0, 52.0, 54.0),
  hsl(22.0, 95.0, 56.0),
  hsl(168.0, 72.0, 38.0),
]

pub fn paint(pen: Pen, stage: Stage, string: Bunting, room: Room, time: F64) {
  knots =
    List.filled_by(last_knot + 1, knot => stage.knot(knot, room) + point(0.0, string.dips[knot]))
  spacing = if stage.width < 1200.0 { 2 } else { 1 }
  for knot in 1..last_knot by spacing {
    slope = angle_of(knots[knot + 1] - knots[knot - 1])
    fluster = 0.06 + min(string.speeds[knot].abs() / 900.0, 0.5)
    swing = (time * 2.4 + F64(knot) * 0.9).sin() * fluster
    color = flag_colors[knot % flag_colors.size]
    placed(pen, knots[knot], slope, 1.0, () => paint_flag(pen, swing, color))
  }

  line(pen, knots, 6.0, ink)
  line(pen, knots, 2.6, cream)
}

// A flag is four triangular tiles, the middle one of which is paler.
fn paint_flag(pen: Pen, swing: F64, color: Color) {
  (left, right, tip) = (point(-15.0, 0.0), point(15.0, 0.0), point(swing.sin(), swing.cos()) * 42.0)
  polygon(pen, [left, right, tip], color.css())
  outline(pen, 2.0, ink)
  middle = [left.mix(right, 0.5), right.mix(tip, 0.5), tip.mix(left, 0.5)]
  polygon(pen, middle, color.lighter(22.0).css())
  outline(pen, 1.0, ink)
}
