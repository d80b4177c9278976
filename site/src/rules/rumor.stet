// A rumor is one fling, as each crow along the bunting will perform it.
import ./fling { Fling }
import ./manner { Manner }
import ./mimicry { Gusto, comes_from, overdo }
import ./plane { Point, heading, point }
import ./pose { Pose }
import ./ticks { in_seconds }

pub const cast_size = 6

pub type Rumor {
  pub readonly fling: Fling,
  pub readonly manner: Manner,
  pub readonly impressions: List<List<Pose>>,
}
  claim @impressions.size == cast_size
  claim every impression in @impressions { impression.size == @fling.poses.size }
  // The first crow performs the exact fling.
  claim @impressions[0] == @fling.poses
  // Each impression recognizably comes from the one before.
  claim every rank in 1..cast_size { comes_from(@impressions[rank - 1], @impressions[rank]) }

// `manner` is what the critic took the fling for, which decides what the crows play up.
pub fn Rumor.new(fling: Fling, manner: Manner) -> Rumor {
  claim result.fling == fling and result.manner == manner

  gusto = gusto_for(fling.reach())
  var impressions: List<List<Pose>> = [fling.poses]
  for rank in 1..cast_size {
    invariant impressions.size == rank and impressions[0] == fling.poses
    invariant every done in 1..rank { comes_from(impressions[done - 1], impressions[done]) }

    copied = overdo(impressions[rank - 1], gusto, (tick, offset) => flourish(manner, tick, offset))
    impressions.push(copied)
  }

  Rumor { fling, manner, impressions }
}

// The path that the grabbed part takes in one crow's impression.
pub fn Rumor.path(self, rank: Int) -> List<Point> {
  @impressions[rank].map(pose => pose.at(@fling.grip).to_point())
}

// The feebler the fling, the more each crow adds, so that the last always has something to flail.
fn gusto_for(reach: Int) -> Gusto {
  overall = 1.6 + 450.0 / F64(max(reach, 1))
  (100.0 * overall.pow(1.0 / F64(cast_size - 1))).to_int_clamped(125, 160)
}

// Every crow adds the same touch at the same moment, so it builds up along the line. A droop sinks
// lower and sobs, a spin sprouts curls, and the others snake from side to side at their own pace.
fn flourish(manner: Manner, tick: Int, offset: Point) -> Point {
  time = in_seconds(tick)
  size = offset.length() * 0.1
  sideways = offset.perpendicular() * 0.07
  match manner {
    :droop => point(0.0, size * (0.8 + 0.5 * (time * 20.0).sin()))
    :spin => heading(time * 30.0) * size * 0.8
    :twitch => sideways * (time * 55.0).sin()
    :shake => sideways * (time * 42.0).sin()
    :boing => sideways * (time * 34.0).sin()
    :wave => sideways * (time * 22.0).sin()
    :lash => sideways * (time * 13.0).sin()
  }
}
