// Small sketches of a rumor's impressions, for the crows' speech bubbles.
import ./plane { Point, origin }
import ./rumor { Rumor }
import ./show { last_rank }

// The path of the part that was grabbed, centered on the origin. The last crow's just fits a square
// from -50 to 50, and the first crow's is about half as large.
pub fn doodle_of(rumor: Rumor, rank: Int) -> List<Point> {
  path = rumor.path(rank)
  var low = origin, high = origin
  for at in path { (low, high) = (low.min(at), high.max(at)) }

  size = 55.0 + 45.0 * F64(rank) / F64(last_rank)
  scale = size / max((high - low).max_abs_component(), 1.0)
  path.map(at => (at - low.mix(high, 0.5)) * scale)
}

pub fn in_svg(points: [Point]) -> Text {
  points.map(at => "{at.x.round_to(1)},{at.y.round_to(1)}").join(" ")
}
