// The scarecrow's shape at rest: five straight limbs, each a chain of bones of the same length.
// Positions are measured from the foot of his post, which is joint 0.
import ./plane { Point, heading, origin }

pub const bone_length = 36.0
pub const hip = 4
pub const chest = 6

// A limb grows from the joint `root`, and its own joints are numbered from `first`.
pub table Limb | root: Int | first: Int | bones: Int | degrees: F64 | joint_mass: F64 {
  spine        | 0         | 1          | 12         | -90.0        | 1.0
  left_arm     | chest     | 13         | 5          | 177.0        | 0.22
  right_arm    | chest     | 18         | 5          | -4.0         | 0.22
  left_leg     | hip       | 23         | 3          | 113.0        | 0.12
  right_leg    | hip       | 26         | 3          | 69.0         | 0.12
}

// The places where he can be grabbed, each at the tip of a limb.
pub table Grip | limb: Limb {
  hat          | :spine
  left_sleeve  | :left_arm
  right_sleeve | :right_arm
}

// The joint that's this many bones out from the limb's root.
pub fn Limb.joint(self, along: Int) -> Int {
  if along == 0 { @root } else { @first + along - 1 }
}

pub fn Limb.tip(self) -> Int { @joint(@bones) }

// One of the limb's bones at rest, from its inner end to its outer one.
pub fn Limb.resting_bone(self) -> Point { heading(@degrees.to_radians()) * bone_length }

// Where each joint belongs.
pub const homes: List<Point> = lay_out_joints()

fn lay_out_joints() -> List<Point> {
  var places: List<Point> = [origin]
  for limb in Limb.all {
    for along in 1..=limb.bones {
      places.push(places[limb.root] + limb.resting_bone() * F64(along))
    }
  }

  places
}

test "the limbs number their joints one after another" {
  var next = 1
  for limb in Limb.all {
    expect limb.first == next
    next += limb.bones
  }

  expect homes.size == next
}
