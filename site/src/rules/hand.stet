// Turns where a pointer is into a pull on the scarecrow. Points are measured from his foot.
import ./mosaic { rows, section_at, tile_size }
import ./plane { Point }
import ./scarecrow { Scarecrow }
import ./skeleton { Grip, homes }

const grasp_radius = 80.0

// This many rows from a limb's tip make up his hat, or a forearm.
const handle_rows = 12.0

// `slip` is how far the hand was from the very tip when it took hold at `start`.
pub data Hand { grip: Grip, start: Point, slip: Point }

// Takes hold of the nearest limb, by any of the joints near its tip. So his face counts as his hat.
pub fn Hand.grasping(scarecrow: Scarecrow, at: Point) -> Hand? {
  var grip = try Grip.all.min_by(grip => distance_to(scarecrow, grip, at))
  if distance_to(scarecrow, grip, at) > grasp_radius { grip = try grip_under(scarecrow, at) }
  Hand { grip, start: at, slip: at - scarecrow.position(grip.limb.tip()) }
}

fn distance_to(scarecrow: Scarecrow, grip: Grip, at: Point) -> F64 {
  var nearest = F64.infinity()
  for joint in grip.limb.tip() - 3..grip.limb.tip() {
    nearest = min(nearest, (scarecrow.position(joint) - at).length())
  }

  nearest
}

// When he's stretched or squashed, a tile or the rubber round it can be far from any joint.
fn grip_under(scarecrow: Scarecrow, at: Point) -> Grip? {
  for grip in Grip.all {
    for row in rows {
      if row.limb != grip.limb or row.down > handle_rows { continue }
      section = section_at(scarecrow, row.limb, row.down)
      spacing = tile_size * max(1.0, section.stretch)
      if row.tiles.any(tile => (section.beside(tile.across) - at).length() < spacing) {
        return grip
      }
    }
  }

  none
}

// He doesn't jump when he's grabbed. Instead the tip slides into the hand as it pulls away.
pub fn Hand.pull(self, at: Point) -> Point {
  slip_left = max(0.0, 1.0 - (at - @start).length() / 500.0)
  at - @slip * slip_left - homes[@grip.limb.tip()]
}
