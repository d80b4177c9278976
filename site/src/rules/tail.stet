// The shape of a speech bubble's tail, in pixels from the middle of its root.
import ./plane { Point, direction, point }

const steps = 12
pub const root_half_width = 7.0
pub const resting_length = 11.0

// Goes down one edge and back up the other. `moved` is how far the crow is from its usual place. A
// tail that has far to go swoops under the other bubbles, and keeps some width right to its point.
pub fn tail_outline(moved: Point, zoom: F64) -> List<Point> {
  tip = moved + point(0.0, resting_length + min(moved.x.abs() / 3.0, 14.0 + 20.0 * zoom))
  last_half_width = min(4.0, 0.6 + moved.length() / 20.0)
  var near = List<Point>(), far = List<Point>()
  for step in 0..steps {
    along = F64(step) / F64(steps)
    middle = point(tip.x * along * along, tip.y * along * (2.0 - along))
    across = direction(point(tip.x * along, tip.y * (1.0 - along))).perpendicular()
    half_width = last_half_width + (root_half_width - last_half_width) * (1.0 - middle.y / tip.y)
    near.push(middle + across * half_width)
    far.push(middle - across * half_width)
  }

  near + [tip] + far.reversed()
}

test "a long tail is over 7 pixels thick for four fifths of the way to its crow" (
  aside: i16,
  lower: u8,
) {
  moved = point(F64(aside) / 20.0, F64(lower))
  outline = tail_outline(moved, each(0.25, 1.0, 2.0))
  expect outline[steps].x == moved.x and outline[steps].y > moved.y
  if moved.x.abs() < 70.0 { return }

  middles = List.filled_by(steps + 1, step => outline[step].mix(outline[2 * steps - step], 0.5))
  expect middles[steps - 1].x / moved.x > 0.8
  for step in 1..steps {
    way = direction(middles[step + 1] - middles[step - 1])
    expect (outline[2 * steps - step] - outline[step]).cross(way).abs() > 7.0
  }
}
