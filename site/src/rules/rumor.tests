import ./gestures { rumor_of }
import ./stunt { Stunt }

fn reach_of(path: [Point]) -> F64 { path.map(offset => offset.length()).max() else 0.0 }

// This is 1 for paths of the same shape and timing, whatever their sizes, and 0 for unrelated ones.
fn likeness(a: [Point], b: [Point]) -> F64 {
  var shared = 0.0, a_total = 0.0, b_total = 0.0
  for tick in 0..min(a.size, b.size) {
    shared += a[tick].dot(b[tick])
    a_total += a[tick].length_squared()
    b_total += b[tick].length_squared()
  }

  shared / (a_total * b_total).sqrt()
}

test "each crow goes a good deal further than the one before" (stunt: Stunt) {
  rumor = rumor_of(stunt)
  for rank in 1..cast_size {
    expect reach_of(rumor.path(rank)) > 1.15 * reach_of(rumor.path(rank - 1))
    expect likeness(rumor.path(rank), rumor.path(rank - 1)) > 0.99
  }
}

test "even the last impression is like its own fling, and unlike another" (
  own: Stunt,
  other: Stunt,
) {
  last = rumor_of(own).path(cast_size - 1)
  score = likeness(last, rumor_of(other).path(0))
  expect if own == other { score > 0.9 } else { score < 0.5 }
}

test "a droop hangs more steeply with each telling, and ends up smaller than a spin" {
  droop = rumor_of(:droop)
  lowest = List.filled_by(cast_size, rank => droop.path(rank)[droop.fling.windup - 1])
  for rank in 1..cast_size {
    expect lowest[rank].y / lowest[rank].x > lowest[rank - 1].y / lowest[rank - 1].x
  }

  expect reach_of(droop.path(5)) < reach_of(rumor_of(:spin).path(5))
}
