// Turns where a pointer is into a pull on the scarecrow. Points are measured from his foot.
import ./plane { Point, direction }
import ./scarecrow { Scarecrow }
import ./skeleton { Grip, bone_length, homes }

const grasp_radius = 80.0

// `slip` is how far the hand was from the very tip when it took hold at `start`.
pub data Hand { grip: Grip, start: Point, slip: Point }

// Takes hold of the nearest limb, by any of the joints near its tip. So his face counts as his hat.
pub fn Hand.grasping(scarecrow: Scarecrow, at: Point) -> Hand? {
  grip = try Grip.all.min_by(grip => distance_to(scarecrow, grip, at))
  if distance_to(scarecrow, grip, at) > grasp_radius { return none }
  Hand { grip, start: at, slip: at - scarecrow.position(grip.limb.tip()) }
}

fn distance_to(scarecrow: Scarecrow, grip: Grip, at: Point) -> F64 {
  var nearest = F64.infinity()
  for joint in grip.limb.tip() - 3..grip.limb.tip() {
    // A joint stands for as much of the next bone as that has stretched by.
    from_joint = at - scarecrow.position(joint)
    bone = scarecrow.position(joint + 1) - scarecrow.position(joint)
    along = max(0.0, min(from_joint.dot(direction(bone)), bone.length() - bone_length))
    nearest = min(nearest, (from_joint - direction(bone) * along).length())
  }

  nearest
}

// He doesn't jump when he's grabbed. Instead the tip slides into the hand as it pulls away.
pub fn Hand.pull(self, at: Point) -> Point {
  slip_left = max(0.0, 1.0 - (at - @start).length() / 500.0)
  at - @slip * slip_left - homes[@grip.limb.tip()]
}
