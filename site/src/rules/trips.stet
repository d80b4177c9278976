// Cuts the path of a pull into the hand's trips to and fro, or round, and measures their shape.
import math { pi }
import ./plane { Point, heading }

// A hand that comes back by less than this is only trembling.
const shortest_stroke = 40.0

// A round trip is the bulk of a path if it's longer than this share of the whole.
const bulk_share = 0.9

// A trip is measured at this many slants.
const slant_count = 36

// `length` is a trip's size at the slant where that's greatest, and `breadth` where it's least.
pub data Shape { length: F64 = 0.0, breadth: F64 = 0.0 }
Shape is vector

// Where the hand doubles back. That's the farthest that it gets from the last such place, before it
// comes away again.
pub fn turnabouts_along(path: [Point]) -> List<Int> {
  var turnabouts = List<Int>(), start = 0, farthest = 0
  for tick, at in path {
    if (at - path[start]).length() > (path[farthest] - path[start]).length() {
      farthest = tick
    } else if (at - path[farthest]).length() >= shortest_stroke {
      turnabouts.push(farthest)
      (start, farthest) = (farthest, tick)
    }
  }

  turnabouts
}

// The shapes of the trips, added up. A trip is the strokes to and from a turnabout. The first and
// last may only be the way to the loops and away from them, so they count only if they come back.
pub fn shape_of_trips(path: [Point], turnabouts: [Int]) -> Shape {
  ends = [0] + turnabouts + [path.size - 1]
  var total = Shape {}
  for index in 0..turnabouts.size {
    (from, to) = (ends[index], ends[index + 2])
    trip = shape_of(path[from..=to])
    if 0 < index < turnabouts.size - 1 or is_back(path[to], path[from], trip) { total += trip }
  }

  total
}

// The path as far as the last time that it came back, if that's the bulk of it. A flourish before a
// longer haul isn't.
pub fn shape_of_round_trip(path: [Point], turnabouts: [Int]) -> Shape? {
  (turnabout, whole) = (try turnabouts.first(), shape_of(path))
  back = try path[turnabout..].find_last_where(at => is_back(at, path[0], whole))
  trip = shape_of(path[..=turnabout + back])
  if trip.length > bulk_share * whole.length { trip } else { none }
}

fn is_back(at: Point, start: Point, trip: Shape) -> Bool {
  (at - start).length() < trip.length / 4.0
}

fn shape_of(trip: [Point]) -> Shape {
  var shape = Shape { breadth: F64.infinity() }
  for slant in 0..slant_count {
    way = heading(pi * F64(slant) / F64(slant_count))
    var low = F64.infinity(), high = -F64.infinity()
    for at in trip {
      (low, high) = (min(low, at.dot(way)), max(high, at.dot(way)))
    }

    shape = Shape { length: max(shape.length, high - low), breadth: min(shape.breadth, high - low) }
  }

  shape
}
