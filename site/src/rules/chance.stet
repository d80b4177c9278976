// Numbers that look random but never change, for things that should look laid by hand.

// A number from 0 to 1. Different salts give unrelated numbers for the same seed.
pub fn scatter(seed: Int, salt: Int) -> F64 {
  spread = (F64(seed) * 12.9898 + F64(salt) * 78.233 + 1.0).sin() * 43758.5453
  spread - spread.floor()
}

// A number from -1 to 1.
pub fn jitter(seed: Int, salt: Int) -> F64 { scatter(seed, salt) * 2.0 - 1.0 }

// A position in a list of this size.
pub fn pick(size: Int, seed: Int, salt: Int) -> Int {
  (scatter(seed, salt) * F64(size)).to_int_clamped(0, size - 1)
}

expect Set.of(List.filled_by(60, seed => pick(5, seed, 0))) == Set.of([0, 1, 2, 3, 4])
