// How one crow copies another: it overdoes every pose, and yet each is plainly the same pose.
import ./plane { Point }
import ./pose { Offset, Pose }

// How large a copy is, as a percentage of its original.
pub type Gusto = Int where 125 <= it <= 160

// A copy goes the same way as its original, to within 18.5 degrees, whose tangent is about a third.
// It goes further, unless the original has hardly moved, but never more than twice as far.
pub spec fn is_overdone(original: Offset, copied: Offset) -> Bool {
  along = original.x * copied.x + original.y * copied.y
  aside = original.x * copied.y - original.y * copied.x
  -along <= 3 * aside <= along
    and original.reach() <= copied.reach() <= 2 * original.reach()
    and (original.reach() < 8 or original.reach() < copied.reach())
}

pub spec fn is_overdone_pose(original: Pose, copied: Pose) -> Bool {
  is_overdone(original.head, copied.head)
    and is_overdone(original.left, copied.left)
    and is_overdone(original.right, copied.right)
    and is_overdone(original.body, copied.body)
}

// The copy keeps the original's timing, and overdoes it at every tick.
pub spec fn comes_from(original: [Pose], copied: [Pose]) -> Bool {
  copied.size == original.size
    and every tick in 0..original.size { is_overdone_pose(original[tick], copied[tick]) }
}

// `flourish` is given a tick and an offset, and proposes something to add. It may propose anything,
// since only as much is used as leaves the likeness intact.
pub fn overdo(original: [Pose], gusto: Gusto, flourish: fn(Int, Point) -> Point) -> List<Pose> {
  claim comes_from(original, result)

  var copied = List<Pose>()
  for tick, pose in original {
    copied.push(Pose {
      head: enlarge(pose.head, gusto, flourish(tick, pose.head.to_point())),
      left: enlarge(pose.left, gusto, flourish(tick, pose.left.to_point())),
      right: enlarge(pose.right, gusto, flourish(tick, pose.right.to_point())),
      body: enlarge(pose.body, gusto, flourish(tick, pose.body.to_point())),
    })
  }

  copied
}

fn enlarge(original: Offset, gusto: Gusto, flourish: Point) -> Offset {
  claim is_overdone(original, result)

  if original.reach() < 8 { return original }

  leeway = original.reach() / 6
  extra = Offset.nearest(flourish)
  copied = Offset {
    x: original.x * gusto / 100 + extra.x.clamp(-leeway, leeway),
    y: original.y * gusto / 100 + extra.y.clamp(-leeway, leeway),
  }

  spec (x, y) = (original.x, original.y)
  proof stays_on_course(x, y, gusto, 100 * copied.x - gusto * x, 100 * copied.y - gusto * y)
  proof stays_on_course(y, x, gusto, 100 * copied.y - gusto * y, 100 * copied.x - gusto * x)
  copied
}

// Scaling (x, y) by `gusto` and then nudging it a little can't turn it far clockwise. With x and y
// swapped, this says the same of the other direction.
proof fn stays_on_course(x: Int, y: Int, gusto: Gusto, nudge_x: Int, nudge_y: Int) {
  require max(nudge_x.abs(), nudge_y.abs()) <= 29 * max(x.abs(), y.abs())
  claim 3 * (x * nudge_y - y * nudge_x) <= gusto * (x * x + y * y) + x * nudge_x + y * nudge_y

  (long, short) = (max(x.abs(), y.abs()), min(x.abs(), y.abs()))
  most = 29 * long
  prove (3 * x - y) * nudge_y <= (3 * x - y).abs() * most
  prove -(3 * y + x) * nudge_x <= (3 * y + x).abs() * most
  prove ((3 * x - y).abs() + (3 * y + x).abs()) * most <= (4 * long + 2 * short) * most

  // A square can't be negative.
  prove (3 * long - 10 * short) * (3 * long - 10 * short) >= 0

  // This is the heart of it, and follows from that square.
  prove (4 * long + 2 * short) * most <= 125 * (long * long + short * short)
  prove long * long + short * short == x * x + y * y
}

expect enlarge(Offset { x: 120, y: -40 }, 150, plane.point(3.0, 900.0)) == Offset { x: 183, y: -40 }
