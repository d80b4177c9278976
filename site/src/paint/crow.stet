// Paints a crow as a rubbery puppet, with the origin between its feet.
import browser
import math { tau }
import ../rules/chance { pick }
import ../rules/plane { Point, direction, heading, point }
import ./face { Face }
import ./pen { Pen, ink, line, oval, placed, polygon, square }

const plumage: List<Text> = ["#35306e", "#2c3f86", "#4b3585", "#24507c", "#3f4aa0"]
const leg_color = "#7a3410"

pub const belly = point(0.0, -36.0)
pub const resting_head = point(0.0, -76.0)

// A neck or a wing bends toward `elbow` on its way to `tip`.
pub data Reach { elbow: Point, tip: Point }
pub Reach is vector

pub const resting_neck = Reach { elbow: point(0.0, -62.0), tip: resting_head }

pub data Puppet {
  body: Point = belly,
  neck: Reach = resting_neck,
  left: Reach = folded_wing(-1.0),
  right: Reach = folded_wing(1.0),
  face: Face,
}

// `side` is -1 for the left wing and 1 for the right.
pub fn folded_wing(side: F64) -> Reach {
  Reach { elbow: point(side * 28.0, -44.0), tip: point(side * 23.0, -28.0) }
}

// `lift` is in radians above the horizontal.
pub fn spread_wing(side: F64, lift: F64) -> Reach {
  Reach {
    elbow: point(side * 36.0, -48.0 - 8.0 * lift),
    tip: point(side * (14.0 + 42.0 * lift.cos()), -46.0 - 42.0 * lift.sin()),
  }
}

pub fn Puppet.flap(edit self, time: F64) {
  lift = 0.25 + (time * 24.0).sin() * 0.85
  @left = spread_wing(-1.0, lift)
  @right = spread_wing(1.0, lift)
}

pub fn paint(pen: Pen, puppet: Puppet) {
  paint_trunk(pen, puppet)
  paint_strand(pen, curve(puppet.body - point(0.0, 18.0), puppet.neck))
  lean = direction(puppet.neck.tip - puppet.body)
  tilt = lean.x * (1.0 + 0.5 * lean.y)
  placed(pen, puppet.neck.tip, tilt, 1.0, () => face.paint(pen, puppet.face))
}

// This is all but its neck and head.
pub fn paint_trunk(pen: Pen, puppet: Puppet) {
  behind = -puppet.face.side
  paint_feathers(pen, puppet.body + point(behind, 1.0) * 16.0, direction(point(behind, 0.2)), 32.0)
  for side in [-1.0, 1.0] {
    foot = point(side * 9.0, -1.0)
    line(pen, [puppet.body + point(side * 8.0, 20.0), foot], 4.0, leg_color)
    line(pen, [foot + point(-5.0, 4.0), foot, foot + point(5.0, 4.0)], 4.0, leg_color)
  }

  paint_wing(pen, curve(puppet.body + point(-16.0, -12.0), puppet.left))
  paint_wing(pen, curve(puppet.body + point(16.0, -12.0), puppet.right))
  paint_belly(pen, puppet.body)
}

// A quick neck and pair of wings with no tiles, for a crow whose trunk is a sprite.
pub fn paint_bare_limbs(pen: Pen, puppet: Puppet) {
  if (puppet.neck.tip - resting_head).length() > 5.0 {
    line(pen, curve(belly, puppet.neck), 15.0, ink)
  }

  for (side, wing) in [(-1.0, puppet.left), (1.0, puppet.right)] {
    if wing == folded_wing(side) { continue }
    line(pen, curve(belly, wing), 15.0, ink)
    paint_feathers(pen, wing.tip, direction(wing.tip - wing.elbow), 30.0)
  }
}

fn paint_belly(pen: Pen, center: Point) {
  oval(pen, center, 25.0, 27.0, ink)
  for ring, count in [1, 6, 13] {
    for index in 0..count {
      outward = heading(tau * F64(index) / F64(count))
      at = center + point(outward.x * 9.2, outward.y * 10.0) * F64(ring)
      square(pen, at, outward, 7.2, plumage[pick(plumage.size, index, ring)])
    }
  }
}

fn paint_wing(pen: Pen, path: [Point]) {
  tip = path[path.size - 1]
  spread = min(1.0, (tip - path[0]).length() / 40.0)
  paint_feathers(pen, tip, direction(tip - path[path.size - 2]), 4.0 + 26.0 * spread)
  paint_strand(pen, path)
}

fn paint_feathers(pen: Pen, root: Point, outward: Point, length: F64) {
  for angle in [-0.45, 0.0, 0.45] {
    along = outward.rotate(heading(angle)) * length
    (widest, aside) = (root + along * 0.6, along.perpendicular() * 0.19)
    polygon(pen, [root - along * 0.2, widest + aside, root + along, widest - aside], ink)
  }
}

// A length of black rubber, with tiles on it that part like the scarecrow's.
fn paint_strand(pen: Pen, path: [Point]) {
  line(pen, path, 15.0, ink)
  for index in 1..path.size - 1 {
    along = direction(path[index + 1] - path[index - 1])
    square(pen, path[index], along, 8.0, plumage[index % plumage.size])
  }
}

fn curve(root: Point, reach: Reach) -> List<Point> {
  steps = ((reach.tip - root).length() / 9.0).to_int_clamped(3, 14)
  List.filled_by(steps + 1, step => {
    share = F64(step) / F64(steps)
    root.mix(reach.elbow, share).mix(reach.elbow.mix(reach.tip, share), share)
  })
}
