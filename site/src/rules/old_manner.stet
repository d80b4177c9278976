// How flings were sorted when the oldest cuttings were saved. A cutting is read back only if its
// fling is of its kind by today's rule or by this one, so changing any answer here loses someone's
// cutting. It shares no limit or helper with manner.stet, so that those are free to change.
import math { pi }
import ./fling { Fling }
import ./manner { Manner }
import ./plane { Point }
import ./pose { Offset }

const twitch_limit = 110
const droop_limit = 220.0
const shortest_stride = 28.0
const gentle_turn_limit = 0.45 * pi
const curl_limit = 1.5 * pi

pub fn old_manner_of(fling: Fling) -> Manner {
  pull = fling.pull()
  turns = turns_along(pull)
  gentle = turns.filter(turn => turn.abs() <= gentle_turn_limit)
  if math.sum(gentle).abs() > curl_limit { return :spin }
  if turns.size - gentle.size >= 3 { return :shake }

  farthest = pull[pull.size / 3..].max_by(offset => offset.reach()) else return :twitch
  is_downward = 3 * farthest.y > 2 * farthest.x.abs()
  if is_downward and farthest.to_point().length() < droop_limit { return :droop }
  if farthest.reach() < twitch_limit { return :twitch }
  if -farthest.y > farthest.x.abs() { return :boing }
  if fling.grip == :hat { :lash } else { :wave }
}

fn turns_along(pull: [Offset]) -> List<F64> {
  first = pull.first() else return []
  var start = first.to_point(), last_stride: Point? = none, turns = List<F64>()
  for offset in pull {
    stride = offset.to_point() - start
    if stride.length() < shortest_stride { continue }
    if last_stride is some(last) { turns.push(last.cross(stride).atan2(last.dot(stride))) }
    (start, last_stride) = (offset.to_point(), stride)
  }

  turns
}
