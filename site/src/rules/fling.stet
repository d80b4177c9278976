// Records a fling as the critic sees it, from the grab until the worst of the lashing is over.
import ./pose { Offset, Pose }
import ./scarecrow { Scarecrow }
import ./skeleton { Grip }
import ./ticks { second }

const longest_windup = 3 * second
const longest_pause = second / 5
const lash_ticks = 3 * second / 2

// Anything shorter leaves the crows nothing to copy.
const shortest_pull = 12

// There's a pose for each tick, and the first `windup` of them are from before he was let go.
pub data Fling { grip: Grip, poses: List<Pose> = [], windup: Int = 0 }

// The path that the hand took.
pub fn Fling.pull(self) -> List<Offset> { @poses[..@windup].map(pose => pose.at(@grip)) }

pub fn Fling.reach(self) -> Int { @poses.map(pose => pose.at(@grip).reach()).max() else 0 }

pub fn pose_of(scarecrow: Scarecrow) -> Pose {
  Pose {
    head: Offset.nearest(scarecrow.offset(Grip.hat.limb.tip())),
    left: Offset.nearest(scarecrow.offset(Grip.left_sleeve.limb.tip())),
    right: Offset.nearest(scarecrow.offset(Grip.right_sleeve.limb.tip())),
    body: Offset.nearest(scarecrow.offset(skeleton.chest)),
  }
}

pub type Recording { fling: Fling, paused_for: Int = 0 }

pub fn Recording.new(grip: Grip) -> Recording { Recording { fling: Fling { grip } } }

// Crows are impatient, so pauses are cut short, and only the end of a long windup is kept.
pub fn Recording.add_held(edit self, pose: Pose) {
  is_still = @fling.poses.last() is some(last) and last.at(@fling.grip) == pose.at(@fling.grip)
  @paused_for = if is_still { @paused_for + 1 } else { 0 }
  if @paused_for > longest_pause { return }

  @fling.poses.push(pose)
  if @fling.poses.size > longest_windup { _ = @fling.poses.remove(0) }
  @fling.windup = @fling.poses.size
}

pub fn Recording.add_lashing(edit self, pose: Pose) { @fling.poses.push(pose) }

pub fn Recording.is_complete(self) -> Bool { @fling.poses.size >= @fling.windup + lash_ticks }

// Returns none if he hardly left home.
pub fn Recording.finish(self) -> Fling? {
  if @fling.pull().any(offset => offset.reach() >= shortest_pull) { @fling } else { none }
}
