// Tells what kind of fling it was, which decides what the crows say and what they play up.
import math { pi }
import ./fling { Fling }
import ./plane { Point }
import ./trips { Shape, shape_of_round_trip, shape_of_trips, turnabouts_along }

pub type Manner = twitch | droop | boing | lash | wave | shake | spin

pub table recipe(manner: Manner) -> Str {
  :twitch => "Tug him a little to one side."
  :droop  => "Pull him a little way down."
  :boing  => "Stretch him straight up."
  :lash   => "Haul his hat far to one side."
  :wave   => "Haul a sleeve far to one side."
  :shake  => "Drag him to and fro a few times."
  :spin   => "Whirl him round in circles."
}

// A twitch goes less far than this, across or up and down.
const twitch_limit = 110

// A droop is shorter than this, which is about half his height.
const droop_limit = 220.0

// The limits below, and those in trips.stet, decide what's a spin or a shake. old_manner.stet
// doesn't know every saved spin and shake, so keep today's rule there too before you change them.

// Loops that are at least this broad, as a share of their length, are a spin.
const flattest_spin = 0.3

// A trembling hand doesn't go this far.
const shortest_stride = 28.0

// A turn of up to this much is part of a curve, and a sharper one is a corner.
const gentle_turn_limit = 0.45 * pi

// A path that curves further than this one way has curled round. It's three quarters of a circle.
const curl_limit = 1.5 * pi

pub fn manner_of(fling: Fling) -> Manner {
  path = fling.pull().map(offset => offset.to_point())
  turnabouts = turnabouts_along(path)
  if turnabouts.size >= 3 {
    if is_round(shape_of_trips(path, turnabouts)) { :spin } else { :shake }
  } else if shape_of_round_trip(path, turnabouts) is some(trip) {
    manner_of_round_trip(fling, path, trip)
  } else {
    manner_of_plain_pull(fling, path)
  }
}

// The hand went out and came back once. Only its breadth can make that a spin, since a flat loop
// curls just as far as a round one does, and yet looks like going to and fro.
fn manner_of_round_trip(fling: Fling, path: [Point], trip: Shape) -> Manner {
  if is_round(trip) { return :spin }
  turns = turns_along(path)
  if is_curled(turns) or is_jagged(turns) { :shake } else { manner_by_reach(fling) }
}

fn manner_of_plain_pull(fling: Fling, path: [Point]) -> Manner {
  turns = turns_along(path)
  if is_curled(turns) { return :spin }
  if is_jagged(turns) { :shake } else { manner_by_reach(fling) }
}

// What's neither a spin nor a shake goes by how far he was pulled, and which way.
fn manner_by_reach(fling: Fling) -> Manner {
  pull = fling.pull()

  // He may have been caught in the middle of a wobble, so the start of the pull is left out.
  farthest = pull[pull.size / 3..].max_by(offset => offset.reach()) else return :twitch
  is_downward = 3 * farthest.y > 2 * farthest.x.abs()
  if is_downward and farthest.to_point().length() < droop_limit { return :droop }
  if farthest.reach() < twitch_limit { return :twitch }
  if -farthest.y > farthest.x.abs() { return :boing }
  if fling.grip == :hat { :lash } else { :wave }
}

fn is_round(shape: Shape) -> Bool { shape.breadth >= flattest_spin * shape.length }

fn is_curled(turns: [F64]) -> Bool {
  math.sum(turns.filter(turn => not is_corner(turn))).abs() > curl_limit
}

fn is_jagged(turns: [F64]) -> Bool { turns.count(is_corner) >= 3 }

fn is_corner(turn: F64) -> Bool { turn.abs() > gentle_turn_limit }

// The angle from each stride of the path to the next.
fn turns_along(path: [Point]) -> List<F64> {
  strides = strides_along(path)
  var turns = List<F64>()
  for i in 1..strides.size {
    turns.push(strides[i - 1].cross(strides[i]).atan2(strides[i - 1].dot(strides[i])))
  }

  turns
}

fn strides_along(path: [Point]) -> List<Point> {
  var start = path.first() else return []
  var strides = List<Point>()
  for at in path {
    if (at - start).length() < shortest_stride { continue }
    strides.push(at - start)
    start = at
  }

  strides
}
