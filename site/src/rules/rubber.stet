// The springs that make the scarecrow rubbery.
import ./plane { Point, direction, origin }
import ./skeleton { Limb, bone_length, homes }

// A joint's offset is how far it is from its home.
pub data Joint { offset: Point = origin, velocity: Point = origin }

// A bone resists squashing more than stretching, so he bows and buckles when he's pushed down.
const squash_resistance = 2.2
const bend_stiffness = 1500.0
const friction = 7.0

// The post is stiff, so most of a pull goes into his coat, his face and his sleeves.
table stiffness(limb: Limb, bone: Int) -> F64 {
  :spine                  | 1..=3 => 9000.0
  :spine                  | _     => 3200.0
  :left_arm or :right_arm | _     => 900.0
  _                       | _     => 200.0
}

// Moves the joints on by a step that has to be short, or the springs would gain energy.
pub fn flex(edit joints: [Joint], seconds: F64, drag: F64) {
  var forces = List.filled(joints.size, origin)
  for limb in Limb.all {
    pull_bones(joints, limb, edit forces)
    straighten(joints, limb, edit forces)
  }

  for limb in Limb.all {
    for index in limb.first..=limb.tip() {
      edit joint = joints[index]
      joint.velocity += (forces[index] / limb.joint_mass - joint.velocity * drag) * seconds
      joint.offset += joint.velocity * seconds
    }
  }
}

pub fn position(joints: [Joint], index: Int) -> Point { homes[index] + joints[index].offset }

fn pull_bones(joints: [Joint], limb: Limb, edit forces: [Point]) {
  relaxed = relaxed_bone(joints, limb)
  for bone in 1..=limb.bones {
    (inner, outer) = (limb.joint(bone - 1), limb.joint(bone))
    span = position(joints, outer) - position(joints, inner)
    squash = direction(span) * max(0.0, bone_length - span.length())
    rubbing = (joints[outer].velocity - joints[inner].velocity) * (friction * limb.joint_mass)
    tension = (span - relaxed - squash * squash_resistance) * stiffness(limb, bone) + rubbing
    forces[inner] += tension
    forces[outer] -= tension
  }
}

// His arms and legs turn with the part of his spine that they grow from.
fn relaxed_bone(joints: [Joint], limb: Limb) -> Point {
  if limb == :spine { return limb.resting_bone() }
  upward = direction(position(joints, limb.root + 1) - position(joints, limb.root - 2))
  limb.resting_bone().rotate(upward.perpendicular())
}

fn straighten(joints: [Joint], limb: Limb, edit forces: [Point]) {
  for along in 1..limb.bones {
    (inner, middle, outer) = (limb.joint(along - 1), limb.joint(along), limb.joint(along + 1))
    kink = joints[inner].offset + joints[outer].offset - joints[middle].offset * 2.0
    push = kink * (bend_stiffness * limb.joint_mass)
    forces[inner] -= push
    forces[middle] += push * 2.0
    forces[outer] -= push
  }
}
