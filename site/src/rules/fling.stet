// Records a fling as the critic sees it, from the grab until the worst of the lashing is over.
import ./pose { Offset, Pose }
import ./scarecrow { Scarecrow }
import ./skeleton { Grip }
import ./ticks { second }

const longest_windup = 3 * second
const longest_pause = second / 5
const lash_ticks = 3 * second / 2

// Anything shorter leaves the crows nothing to copy.
const shortest_pull = 12

// There's a pose for each tick, and the first `windup` of them are from before he was let go.
pub data Fling { grip: Grip, poses: List<Pose> = [], windup: Int = 0 }

// The path that the hand took.
pub fn Fling.pull(self) -> List<Offset> { @poses[..@windup].map(pose => pose.at(@grip)) }

pub fn Fling.reach(self) -> Int { @poses.map(pose => pose.at(@grip).reach()).max() else 0 }

pub fn pose_of(scarecrow: Scarecrow) -> Pose {
  Pose {
    head: Offset.nearest(scarecrow.offset(Grip.hat.limb.tip())),
    left: Offset.nearest(scarecrow.offset(Grip.left_sleeve.limb.tip())),
    right: Offset.nearest(scarecrow.offset(Grip.right_sleeve.limb.tip())),
    body: Offset.nearest(scarecrow.offset(skeleton.chest)),
  }
}

// How many poses are from after he was let go.
pub spec fn Fling.lashing(self) -> Int { @poses.size - @windup }

// Whether the grabbed part was at least 12 from home, across or down, before he was let go.
pub spec fn Fling.is_worth_copying(self) -> Bool {
  any tick, pose in @poses {
    tick < @windup and (pose.at(@grip).x.abs() >= 12 or pose.at(@grip).y.abs() >= 12)
  }
}

// Whether the grabbed part is at this place in each of the last `ticks` poses.
spec fn Fling.ends_at(self, place: Offset, ticks: Int) -> Bool {
  0 <= ticks <= @poses.size
    and every tick in @poses.size - ticks..@poses.size { @poses[tick].at(@grip) == place }
}

// A pose of the pull is left out only once the grabbed part has been still for a fifth of a second.
// Otherwise it goes on the end, and the last three seconds are kept.
pub spec fn adds_to_pull(before: Fling, pose: Pose, after: Fling) -> Bool {
  if before.ends_at(pose.at(before.grip), second / 5 + 1) { return after == before }
  whole = before.poses + [pose]
  after.poses == whole[max(0, whole.size - 3 * second)..]
    and after.grip == before.grip
    and after.lashing() == 0
}

// No pose of the lashing is left out.
pub spec fn adds_to_lashing(before: Fling, pose: Pose, after: Fling) -> Bool {
  after.poses == before.poses + [pose]
    and after.grip == before.grip
    and after.windup == before.windup
}

pub type Recording { pub readonly fling: Fling, paused_for: Int = 0 }
  claim 0 <= @fling.windup <= min(@fling.poses.size, 3 * second)
  claim @paused_for >= 0
  // During the pull, `paused_for` counts the repeats at the end, as far as that matters.
  claim if @fling.lashing() == 0 and @fling.poses.last() is some(last) {
    @fling.ends_at(last.at(@fling.grip), min(@paused_for, longest_pause) + 1)
      and (@paused_for >= longest_pause
        or not @fling.ends_at(last.at(@fling.grip), @paused_for + 2))
  }

pub fn Recording.new(grip: Grip) -> Recording {
  claim result.fling.grip == grip and result.fling.poses.is_empty()

  Recording { fling: Fling { grip } }
}

// Crows are impatient, so pauses are cut short, and only the end of a long windup is kept.
pub fn Recording.add_held(edit self, pose: Pose) {
  require @fling.windup == @fling.poses.size
  claim adds_to_pull(old @fling, pose, @fling)

  is_still = @fling.poses.last() is some(last) and last.at(@fling.grip) == pose.at(@fling.grip)
  @paused_for = if is_still { @paused_for + 1 } else { 0 }
  if @paused_for > longest_pause { return }

  @fling.poses.push(pose)
  if @fling.poses.size > longest_windup { _ = @fling.poses.remove(0) }
  @fling.windup = @fling.poses.size
}

pub fn Recording.add_lashing(edit self, pose: Pose) {
  claim adds_to_lashing(old @fling, pose, @fling)

  @fling.poses.push(pose)
}

pub fn Recording.is_complete(self) -> Bool {
  claim result == (@fling.lashing() >= 3 * second / 2)

  @fling.poses.size >= @fling.windup + lash_ticks
}

// Returns none if he hardly left home.
pub fn Recording.finish(self) -> Fling? {
  claim if @fling.is_worth_copying() { result == @fling } else { result is none }

  if @fling.pull().any(offset => offset.reach() >= shortest_pull) { @fling } else { none }
}
