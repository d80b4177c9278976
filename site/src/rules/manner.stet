// Tells what kind of fling it was, which decides what the crows say and what they play up.
import math { pi }
import ./fling { Fling }
import ./plane { Point }
import ./pose { Offset }
import ./trips { Shape, shape_of_round_trip, shape_of_trips, turnabouts_along }

pub type Manner = twitch | droop | boing | lash | wave | shake | spin

pub table recipe(manner: Manner) -> Str {
  :twitch => "Tug him a little to one side."
  :droop  => "Pull him a little way down."
  :boing  => "Stretch him straight up."
  :lash   => "Haul his hat far to one side."
  :wave   => "Haul a sleeve far to one side."
  :shake  => "Drag him to and fro a few times."
  :spin   => "Whirl him round in circles."
}

// A droop is shorter than this, which is about half his height.
const droop_limit = 220.0

// Loops that are at least this broad, as a share of their length, are a spin.
const flattest_spin = 0.3

pub fn manner_of(fling: Fling) -> Manner {
  path = fling.pull().map(offset => offset.to_point())
  turnabouts = turnabouts_along(path)
  if turnabouts.size >= 3 {
    return if is_round(shape_of_trips(path, turnabouts)) { :spin } else { :shake }
  }

  // The hand did little or nothing over again, but it may have gone round once.
  by_turns = manner_by_turns(fling)
  trip = shape_of_round_trip(path, turnabouts) else return by_turns
  if is_round(trip) { :spin } else if by_turns == :spin { :shake } else { by_turns }
}

fn is_round(shape: Shape) -> Bool { shape.breadth >= flattest_spin * shape.length }

// Some saved cuttings were sorted by this alone, and they'd be lost if it gave another answer.
pub fn manner_by_turns(fling: Fling) -> Manner {
  pull = fling.pull()
  turns = turns_along(pull)
  if math.sum(turns.filter(turn => not is_sharp(turn))).abs() > 1.5 * pi { return :spin }
  if turns.count(is_sharp) >= 3 { return :shake }

  // He may have been caught in the middle of a wobble, so the start of the pull is left out.
  farthest = pull[pull.size / 3..].max_by(offset => offset.reach()) else return :twitch
  is_downward = 3 * farthest.y > 2 * farthest.x.abs()
  if is_downward and farthest.to_point().length() < droop_limit { return :droop }
  if farthest.reach() < 110 { return :twitch }
  if -farthest.y > farthest.x.abs() { return :boing }
  if fling.grip == :hat { :lash } else { :wave }
}

// A sharp turn is the hand doubling back, and a gentle one is part of a curve.
fn is_sharp(turn: F64) -> Bool { turn.abs() > 0.45 * pi }

// The angle from each stride of the path to the next.
fn turns_along(path: [Offset]) -> List<F64> {
  strides = strides_along(path)
  var turns = List<F64>()
  for i in 1..strides.size {
    turns.push(strides[i - 1].cross(strides[i]).atan2(strides[i - 1].dot(strides[i])))
  }

  turns
}

// Each stride is long enough that a trembling hand doesn't make one.
fn strides_along(path: [Offset]) -> List<Point> {
  first = path.first() else return []
  var start = first.to_point(), strides = List<Point>()
  for offset in path {
    stride = offset.to_point() - start
    if stride.length() < 28.0 { continue }
    strides.push(stride)
    start = offset.to_point()
  }

  strides
}
