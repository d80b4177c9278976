// Where things stand in a window of any shape. Everything is measured in the stage's own units.
import ./bunting { Bunting, Pluck, last_knot }
import ./plane { Point, point }

const least_width = 720.0
const least_height = 860.0

// `zoom` is how many of the page's pixels there are to a unit.
pub data Stage { width: F64, height: F64, zoom: F64 }

pub fn Stage.fitting(pixels_across: F64, pixels_down: F64) -> Stage {
  (across, down) = (max(pixels_across, 100.0), max(pixels_down, 100.0))
  zoom = min(across / least_width, down / least_height)
  Stage { width: across / zoom, height: down / zoom, zoom }
}

// A tall window has height to spare, which is shared between the sky and the field.
pub fn Stage.spare(self) -> F64 { @height - least_height }

// Where the scarecrow's post meets the ground.
pub fn Stage.foot(self) -> Point { point(@width / 2.0, @height - 72.0 - @spare() * 0.36) }

pub fn Stage.horizon(self) -> F64 { @foot().y - 205.0 }

// The top of the pumpkin that the critic watches from.
pub fn Stage.pumpkin(self) -> Point {
  @foot() - point(min(@width * 0.37, 330.0), 62.0 - @spare() * 0.2)
}

// Where one of the bunting's knots hangs at rest.
pub fn Stage.knot(self, knot: Int) -> Point {
  along = F64(knot) / F64(last_knot)
  point(@width * along, 226.0 + @spare() * 0.42 + 220.0 * along * (1.0 - along))
}

// The pluck that would bring the bunting to this point.
pub fn Stage.pluck_at(self, at: Point) -> Pluck {
  knot = (at.x / @width * F64(last_knot)).round().to_int_clamped(1, last_knot - 1)
  Pluck { knot, dip: at.y - @knot(knot).y }
}

// The flags below the string count, and so do the crows above it.
pub fn Stage.is_on_bunting(self, string: Bunting, at: Point) -> Bool {
  pluck = @pluck_at(at)
  -70.0 < pluck.dip - string.dips[pluck.knot] < 55.0
}

test "the scarecrow fits in any window" (across: u16, down: u16) {
  stage = Stage.fitting(F64(across), F64(down))
  expect stage.width > 719.0
  expect 500.0 < stage.foot().y < stage.height
}
