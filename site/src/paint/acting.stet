// Poses a crow's puppet for one instant of its impression.
import ../rules/plane { Point, point }
import ../rules/pose { Offset, Pose }
import ../rules/show { Performance, last_rank }
import ../rules/skeleton { Grip }
import ../rules/stage { Stage }
import ./crow { Puppet, Reach, belly, resting_head, spread_wing }
import ./face { Face }

// A crow is about this fraction of the scarecrow's size, and so are its movements.
const miniature = 0.2

// The middle of a neck or a wing trails its tip by this many ticks, which makes it whip.
const elbow_lag = 9

// A crow that's being the scarecrow holds its wings straight out.
const left_arm = spread_wing(-1.0, 0.0)
const right_arm = spread_wing(1.0, 0.0)

// `poses` is the whole impression, and `idle` is how the crow would otherwise stand.
pub fn in_character(idle: Puppet, poses: [Pose], performance: Performance, rank: Int) -> Puppet {
  (now, before) = (performance.pose, poses[max(0, performance.frame - elbow_lag)])
  strength = performance.strength
  Puppet {
    body: belly + shrunk(now.body) * strength,
    neck: eased(idle.neck, moved(idle.neck, now.body, before.head, now.head), strength),
    left: eased(idle.left, moved(left_arm, now.body, before.left, now.left), strength),
    right: eased(idle.right, moved(right_arm, now.body, before.right, now.right), strength),
    face: Face {
      ..idle.face,
      side: if now.head.x < -40 { -1.0 } else { 1.0 },
      hat: :scarecrow_hat,
      gape: min(1.0, F64(now.head.reach()) / 700.0 + F64(rank) * 0.15) * strength,
      rudeness: F64(rank) / F64(last_rank) * strength,
      eyelids: if rank == 0 { 0.5 } else { 0.0 },
    },
  }
}

// Where the part that was grabbed has lately been, with the newest place first.
pub fn wake(poses: [Pose], frame: Int, grip: Grip) -> List<Point> {
  rest = match grip {
    :hat => resting_head
    :left_sleeve => left_arm.tip
    :right_sleeve => right_arm.tip
  }

  List.filled_by(min(frame, 70), age => rest + shrunk(poses[frame - age].at(grip)))
}

fn shrunk(offset: Offset) -> Point { offset.to_point() * miniature }

fn moved(rest: Reach, body: Offset, before: Offset, now: Offset) -> Reach {
  // A long neck or wing arches, like a fishing rod.
  arch = point(0.0, -0.4 * (shrunk(now) - shrunk(body)).length())
  rest + Reach { elbow: shrunk(body).mix(shrunk(before), 0.6) + arch, tip: shrunk(now) }
}

fn eased(from: Reach, to: Reach, share: F64) -> Reach { from + (to - from) * share }

// The wildest impressions would leave the window, so they squash up against its edges.
pub fn kept_in_view(take puppet: Puppet, feet: Point, stage: Stage) -> Puppet {
  puppet.body = cushioned(puppet.body, feet, stage)
  puppet.neck.tip = cushioned(puppet.neck.tip, feet, stage)
  puppet.left.tip = cushioned(puppet.left.tip, feet, stage)
  puppet.right.tip = cushioned(puppet.right.tip, feet, stage)
  puppet
}

pub fn cushioned(part: Point, feet: Point, stage: Stage) -> Point {
  room_beside = if part.x < 0.0 { feet.x } else { stage.width - feet.x }
  point(
    softly_limited(part.x.abs(), max(room_beside - 30.0, 80.0)).copysign(part.x),
    -softly_limited(-part.y, max(feet.y - 25.0, 160.0)),
  )
}

// A distance is left alone until it's three fifths of the way to the limit.
fn softly_limited(distance: F64, limit: F64) -> F64 {
  (free, cushion) = (limit * 0.6, limit * 0.4)
  if distance <= free { distance } else { free + cushion * ((distance - free) / cushion).tanh() }
}
