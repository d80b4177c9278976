// The scarecrow, who can be grabbed, stretched and let go, and who always wobbles back.
import ./plane { Point, limited, origin }
import ./rubber { Joint }
import ./skeleton { Grip, homes }
import ./ticks { in_seconds, second, tick_seconds }

pub const longest_pull = 2500.0

const wobble_ticks = 5 * second
const steps_per_tick = 4

// How quickly the grip closes on the hand, as a share of the gap per second.
const grip_speed = 45.0

// `pull` is where the hand wants the grip, measured from the grip's home.
pub data Hold { grip: Grip, pull: Point }

pub type Scarecrow { joints: List<Joint>, pub readonly hold: Hold?, pub readonly wobble_left: Int }
  claim @joints.size == homes.size
  claim 0 <= @wobble_left <= wobble_ticks
  claim if @wobble_left == 0 { @is_home() and identical(@joints, resting_joints()) }

pub fn Scarecrow.new() -> Scarecrow {
  Scarecrow { joints: resting_joints(), hold: none, wobble_left: 0 }
}

fn resting_joints() -> List<Joint> { List.filled(homes.size, Joint {}) }

// Whether every joint is still, and exactly where it belongs.
pub fn Scarecrow.is_home(self) -> Bool {
  @joints.all(joint => joint.offset == origin and joint.velocity == origin)
}

pub fn Scarecrow.offset(self, joint: Int) -> Point { @joints[joint].offset }
pub fn Scarecrow.position(self, joint: Int) -> Point { rubber.position(@joints, joint) }

// How far the part that's being held has been drawn from its home.
pub fn Scarecrow.stretch(self) -> F64 {
  @hold.map(hold => @offset(hold.grip.limb.tip()).length()) else 0.0
}

// Whether the part that's held has over a fifth of the pull still to go, and more than a sliver.
// Each tick closes about a third of the gap.
pub fn Scarecrow.is_lagging(self) -> Bool {
  hold = @hold else return false
  (hold.pull - @offset(hold.grip.limb.tip())).length() > max(6.0, hold.pull.length() / 5.0)
}

pub fn Scarecrow.grab(edit self, grip: Grip) {
  @hold = Hold { grip, pull: @offset(grip.limb.tip()) }
}

pub fn Scarecrow.pull_to(edit self, pull: Point) {
  if edit @hold is some(hold) { hold.pull = limited(pull, longest_pull) }
}

pub fn Scarecrow.let_go(edit self) {
  claim @hold is none

  @hold = none
}

pub fn Scarecrow.tick(edit self) {
  claim if old @hold is none {
    @hold is none and @wobble_left == max(0, old @wobble_left - 1)
  }

  @wobble_left = if @hold is none { max(0, @wobble_left - 1) } else { wobble_ticks }

  // Springs only ever get closer to rest, so the last sliver of a pixel is taken away here.
  if @wobble_left == 0 {
    @joints = resting_joints()
    return
  }

  // The air thickens as he wobbles, so he lashes freely at first and is still in good time.
  drag = 1.0 + in_seconds(wobble_ticks - @wobble_left).powi(2) * 0.8
  for _ in 0..steps_per_tick { step(edit @joints, @hold, drag) }
}

fn step(edit joints: [Joint], hold: Hold?, drag: F64) {
  seconds = tick_seconds / F64(steps_per_tick)
  held = hold else return rubber.flex(edit joints, seconds, drag)

  tip = held.grip.limb.tip()
  start = copy joints[tip].offset
  velocity = (held.pull - start) * grip_speed
  rubber.flex(edit joints, seconds, drag * 5.0)
  joints[tip] = Joint { offset: start + velocity * seconds, velocity }
}
