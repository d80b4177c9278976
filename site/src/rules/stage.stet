// Where things stand in a window of any shape. Everything is measured in the stage's own units.
import ./bunting { Bunting, Knot, Pluck, last_knot }
import ./perch { perch_knots }
import ./plane { Point, point }

const least_width = 720.0
const least_height = 860.0

// `zoom` is how many of the page's pixels there are to a unit.
pub data Stage { width: F64, height: F64, zoom: F64 }

pub fn Stage.fitting(pixels_across: F64, pixels_down: F64) -> Stage {
  (across, down) = (max(pixels_across, 100.0), max(pixels_down, 100.0))
  zoom = min(across / least_width, down / least_height)
  Stage { width: across / zoom, height: down / zoom, zoom }
}

// A tall window has height to spare, which is shared between the sky and the field.
pub fn Stage.spare(self) -> F64 { @height - least_height }

// Where the scarecrow's post meets the ground.
pub fn Stage.foot(self) -> Point { point(@width / 2.0, @height - 72.0 - @spare() * 0.36) }

pub fn Stage.horizon(self) -> F64 { @foot().y - 205.0 }

// The top of the pumpkin that the critic watches from.
pub fn Stage.pumpkin(self) -> Point {
  @foot() - point(min(@width * 0.37, 330.0), 62.0 - @spare() * 0.2)
}

// How far the bunting has been hauled to make room for a show. `left` and `right` are how far its
// first and last perches have come in from the sides, and `drop` is how far it has been let down.
pub data Room { left: F64 = 0.0, right: F64 = 0.0, drop: F64 = 0.0 }

pub fn Room.max(self, other: Room) -> Room {
  Room {
    left: max(@left, other.left),
    right: max(@right, other.right),
    drop: max(@drop, other.drop),
  }
}

// What's left after a tick of easing back.
pub fn Room.relaxed(self) -> Room {
  Room { left: eased_off(@left), right: eased_off(@right), drop: eased_off(@drop) }
}

fn eased_off(distance: F64) -> F64 { max(0.0, distance * 0.99 - 0.2) }

// Where one of the bunting's knots hangs while the string is still. It gathers between the outer
// perches, and stretches beyond them.
pub fn Stage.knot(self, knot: Int, room: Room) -> Point {
  (first, last) = (perch_knots[0], perch_knots[perch_knots.size - 1])
  shift = if knot < first {
    room.left * F64(knot) / F64(first)
  } else if knot > last {
    -room.right * F64(last_knot - knot) / F64(last_knot - last)
  } else {
    room.left - (room.left + room.right) * F64(knot - first) / F64(last - first)
  }

  along = F64(knot) / F64(last_knot) + shift / @width
  point(@width * along, 226.0 + @spare() * 0.42 + 220.0 * along * (1.0 - along) + room.drop)
}

// The pluck that would bring the bunting to this point.
pub fn Stage.pluck_at(self, at: Point, room: Room) -> Pluck {
  var knot: Knot = 1
  for other in 2..last_knot {
    if (@knot(other, room).x - at.x).abs() < (@knot(knot, room).x - at.x).abs() { knot = other }
  }

  Pluck { knot, dip: at.y - @knot(knot, room).y }
}

// The flags below the string count, and so do the crows above it.
pub fn Stage.is_on_bunting(self, string: Bunting, room: Room, at: Point) -> Bool {
  pluck = @pluck_at(at, room)
  -70.0 < pluck.dip - string.dips[pluck.knot] < 55.0
}

test "the scarecrow fits in any window" (across: u16, down: u16) {
  stage = Stage.fitting(F64(across), F64(down))
  expect stage.width > 719.0
  expect 500.0 < stage.foot().y < stage.height
}
