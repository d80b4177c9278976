// The curve by which things get going and come to rest.

// This goes from 0 to 1 as `done` does, gently at both ends, and stays level beyond them.
pub fn ease_in_out(done: F64) -> F64 {
  share = done.clamp(0.0, 1.0)
  share * share * (3.0 - 2.0 * share)
}

expect [-1.0, 0.0, 0.25, 0.5, 1.0, 2.0].map(ease_in_out) == [0.0, 0.0, 0.15625, 0.5, 1.0, 1.0]
