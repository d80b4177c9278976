// Records a fling as the critic sees it, from the grab until the worst of the lashing is over.
import json { Json }
import ./pose { Offset, Pose }
import ./scarecrow { Scarecrow, longest_pull }
import ./skeleton { Grip }
import ./ticks { second }

const longest_windup = 3 * second
const longest_pause = second / 5
const lash_ticks = 3 * second / 2

// No real hand holds quite still, and its trembling mustn't push the pull out of the recording.
const widest_tremble = 11

// Anything shorter leaves the crows nothing to copy.
const shortest_pull = 12

// There's a pose for each tick, and the first `windup` of them are from before he was let go.
pub data Fling { grip: Grip, poses: List<Pose> = [], windup: Int = 0 }
Fling is Json

// The path that the hand took.
pub fn Fling.pull(self) -> List<Offset> { @poses[..@windup].map(pose => pose.at(@grip)) }

pub fn Fling.reach(self) -> Int { @poses.map(pose => pose.at(@grip).reach()).max() else 0 }

// Whether a recording could have come to this. No part of him lashes anywhere near `farthest`.
pub fn Fling.is_plausible(self) -> Bool {
  farthest = 10.0 * longest_pull
  0 < @windup <= min(@poses.size, longest_windup)
    and @poses.size <= @windup + lash_ticks
    and @poses.all(pose => pose.parts().all(part => part.to_point().length() < farthest))
    and @has_left_home()
}

fn Fling.has_left_home(self) -> Bool { @pull().any(offset => offset.reach() >= shortest_pull) }

pub fn pose_of(scarecrow: Scarecrow) -> Pose {
  Pose {
    head: Offset.nearest(scarecrow.offset(Grip.hat.limb.tip())),
    left: Offset.nearest(scarecrow.offset(Grip.left_sleeve.limb.tip())),
    right: Offset.nearest(scarecrow.offset(Grip.right_sleeve.limb.tip())),
    body: Offset.nearest(scarecrow.offset(skeleton.chest)),
  }
}

// How many poses are from after he was let go.
pub spec fn Fling.lashing(self) -> Int { @poses.size - @windup }

// Whether the grabbed part was at least 12 from home, across or down, before he was let go.
pub spec fn Fling.is_worth_copying(self) -> Bool {
  any tick, pose in @poses {
    tick < @windup and (pose.at(@grip).x.abs() >= 12 or pose.at(@grip).y.abs() >= 12)
  }
}

// Whether the grabbed part has been this near a place, across and down, for a fifth of a second.
spec fn Fling.ends_near(self, place: Offset, distance: Int) -> Bool {
  @poses.size > second / 5 and every tick in @poses.size - second / 5 - 1..@poses.size {
    at = @poses[tick].at(@grip)
    (at.x - place.x).abs() <= distance and (at.y - place.y).abs() <= distance
  }
}

// A pose of the pull is left out only once the grabbed part has been still for a fifth of a second.
// Otherwise it goes on the end. If there are three seconds already, it displaces the oldest pose,
// or the newest if the hand is only trembling.
pub spec fn adds_to_pull(before: Fling, pose: Pose, after: Fling) -> Bool {
  place = pose.at(before.grip)
  if before.ends_near(place, 0) { return after == before }
  kept = if before.poses.size < 3 * second {
    before.poses[..]
  } else if before.ends_near(place, 11) {
    before.poses[..before.poses.size - 1]
  } else {
    before.poses[1..]
  }

  after.poses == kept + [pose] and after.grip == before.grip and after.lashing() == 0
}

// No pose of the lashing is left out.
pub spec fn adds_to_lashing(before: Fling, pose: Pose, after: Fling) -> Bool {
  after.poses == before.poses + [pose]
    and after.grip == before.grip
    and after.windup == before.windup
}

pub type Recording { pub readonly fling: Fling }
  claim 0 <= @fling.windup <= min(@fling.poses.size, 3 * second)

pub fn Recording.new(grip: Grip) -> Recording {
  claim result.fling.grip == grip and result.fling.poses.is_empty()

  Recording { fling: Fling { grip } }
}

// Crows are impatient, so pauses are cut short, and only the end of a long windup is kept.
pub fn Recording.add_held(edit self, pose: Pose) {
  require @fling.windup == @fling.poses.size
  claim adds_to_pull(old @fling, pose, @fling)

  place = pose.at(@fling.grip)
  if @fling.has_lingered(place, 0) { return }

  if @fling.poses.size == longest_windup {
    is_trembling = @fling.has_lingered(place, widest_tremble)
    _ = @fling.poses.remove(if is_trembling { longest_windup - 1 } else { 0 })
  }

  @fling.poses.push(pose)
  @fling.windup = @fling.poses.size
}

fn Fling.has_lingered(self, place: Offset, distance: Int) -> Bool {
  if @poses.size <= longest_pause { return false }
  @poses[@poses.size - longest_pause - 1..].all(pose => {
    at = pose.at(@grip)
    Offset { x: at.x - place.x, y: at.y - place.y }.reach() <= distance
  })
}

pub fn Recording.add_lashing(edit self, pose: Pose) {
  claim adds_to_lashing(old @fling, pose, @fling)

  @fling.poses.push(pose)
}

pub fn Recording.is_complete(self) -> Bool {
  claim result == (@fling.lashing() >= 3 * second / 2)

  @fling.poses.size >= @fling.windup + lash_ticks
}

// Returns none if he hardly left home.
pub fn Recording.finish(self) -> Fling? {
  claim if @fling.is_worth_copying() { result == @fling } else { result is none }

  if @fling.has_left_home() { @fling } else { none }
}
