// Everything moves in ticks of a fixed length, so that it behaves the same on any screen.

pub const second = 120
pub const tick_seconds = 1.0 / F64(second)

pub fn in_seconds(ticks: Int) -> F64 { F64(ticks) * tick_seconds }
