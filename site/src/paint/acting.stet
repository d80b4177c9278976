// Poses a crow's puppet for one instant of its impression.
import ../rules/plane { Point, point }
import ../rules/pose { Offset, Pose }
import ../rules/show { Performance, last_rank }
import ../rules/skeleton { Grip }
import ./crow { Puppet, Reach, belly, resting_head, resting_neck, spread_wing }
import ./face { Face }

// The middle of a neck or a wing trails its tip by this many ticks, which makes it whip.
const elbow_lag = 9

// A crow that's being the scarecrow holds its wings straight out.
const left_arm = spread_wing(-1.0, 0.0)
const right_arm = spread_wing(1.0, 0.0)

// `poses` is the whole impression, and `idle` is how the crow would otherwise stand.
pub fn in_character(
  idle: Puppet,
  poses: [Pose],
  performance: Performance,
  rank: Int,
  scale: F64,
) -> Puppet {
  (now, before) = (performance.pose, poses[max(0, performance.frame - elbow_lag)])
  strength = performance.strength
  Puppet {
    body: belly + now.body.to_point() * scale * strength,
    neck: eased(idle.neck, resting_neck + moved(now.body, before.head, now.head) * scale, strength),
    left: eased(idle.left, left_arm + moved(now.body, before.left, now.left) * scale, strength),
    right: eased(
      idle.right,
      right_arm + moved(now.body, before.right, now.right) * scale,
      strength,
    ),
    face: Face {
      ..idle.face,
      side: if now.head.x < -40 { -1.0 } else { 1.0 },
      hat: :scarecrow_hat,
      gape: min(1.0, F64(now.head.reach()) / 700.0 + F64(rank) * 0.15) * strength,
      rudeness: F64(rank) / F64(last_rank) * strength,
      eyelids: if rank == 0 { 0.5 } else { 0.0 },
    },
  }
}

// Where the part that was grabbed has lately been, with the newest place first.
pub fn wake(poses: [Pose], frame: Int, grip: Grip, scale: F64) -> List<Point> {
  rest = match grip {
    :hat => resting_head
    :left_sleeve => left_arm.tip
    :right_sleeve => right_arm.tip
  }

  List.filled_by(min(frame, 70), age => rest + poses[frame - age].at(grip).to_point() * scale)
}

fn moved(body: Offset, before: Offset, now: Offset) -> Reach {
  // A long neck or wing arches, like a fishing rod.
  arch = point(0.0, -0.4 * (now.to_point() - body.to_point()).length())
  Reach { elbow: body.to_point().mix(before.to_point(), 0.6) + arch, tip: now.to_point() }
}

fn eased(from: Reach, to: Reach, share: F64) -> Reach { from + (to - from) * share }
