// Fits a rumor into the window. Nothing is bent to fit, and all six impressions are drawn at one
// scale, so each overdoes the one before on the screen just as it does in the rumor.
import ./perch { perch_knots }
import ./plane { Point, point }
import ./pose { Offset }
import ./rumor { Rumor }
import ./show { last_rank }
import ./stage { Room, Stage }

// A crow is about this fraction of the scarecrow's size, and so are its movements, if they fit.
pub const miniature = 0.2

// No crow reaches further than this share of the width, or the rest would be pushed into a heap.
const widest_share = 0.44

// Any lower, and the crows would be lost behind the scarecrow.
const deepest_drop = 180.0

// The crows' own stamping and twanging can move a performer this far up and down.
const highest_bounce = 40.0
const lowest_bounce = 130.0

const leftward = point(-1.0, 0.0)
const rightward = point(1.0, 0.0)
const upward = point(0.0, -1.0)
const downward = point(0.0, 1.0)

pub data Staging { scale: F64 = miniature, room: Room = Room {} }

// The bunting makes all the room that it can before the impressions give up any of their size.
pub fn Staging.fitting(rumor: Rumor, stage: Stage) -> Staging {
  perches = perch_knots.map(knot => stage.knot(knot, Room {}))
  var scale = miniature
  for rank, perch in perches {
    limits = [
      (leftward, stage.width * widest_share),
      (rightward, stage.width * widest_share),
      (upward, perch.y + deepest_drop - highest_bounce),
      (downward, stage.height - perch.y - deepest_drop - lowest_bounce),
    ]

    for (way, limit) in limits {
      for part in extents(rumor, rank, way) {
        if part.at(scale) > limit { scale = (limit - part.standing) / part.swing }
      }
    }
  }

  var drop = 0.0
  for rank, perch in perches {
    drop = max(drop, overshoot(extents(rumor, rank, upward), scale, perch.y - highest_bounce))
  }

  // The crows stay evenly spaced, so if those at the ends have room, so have the rest.
  left = overshoot(extents(rumor, 0, leftward), scale, perches[0].x)
  right = overshoot(extents(rumor, last_rank, rightward), scale, stage.width - perches[last_rank].x)
  Staging { scale, room: Room { left, right, drop } }
}

// How far a part of a crow sticks out one way from its feet, and how far the impression swings it.
data Extent { standing: F64, swing: F64 }

fn Extent.at(self, scale: F64) -> F64 { @standing + @swing * scale }

fn overshoot(parts: [Extent], scale: F64, space: F64) -> F64 {
  var most = 0.0
  for part in parts { most = max(most, part.at(scale) - space) }
  most
}

// These circles enclose a crow as it's painted. A ruder one has a larger head and a longer tongue.
fn extents(rumor: Rumor, rank: Int, way: Point) -> List<Extent> {
  poses = rumor.impressions[rank]
  [
    extent(poses.map(pose => pose.head), point(0.0, -76.0), 58.0 + 7.0 * F64(rank), way),
    extent(poses.map(pose => pose.left), point(-56.0, -46.0), 32.0, way),
    extent(poses.map(pose => pose.right), point(56.0, -46.0), 32.0, way),
    extent(poses.map(pose => pose.body), point(0.0, -36.0), 50.0, way),
  ]
}

fn extent(path: [Offset], center: Point, radius: F64, way: Point) -> Extent {
  var swing = 0.0
  for offset in path { swing = max(swing, offset.to_point().dot(way)) }
  Extent { standing: center.dot(way) + radius, swing }
}
