// A crow's place on the bunting. It rides the string until that throws it, and then flaps back
// down.
import math { tau }
import ./bunting { Knot }
import ./easing { ease_in_out }
import ./rumor { cast_size }
import ./ticks { in_seconds, tick_seconds }

pub const perch_knots: [Knot; cast_size] = [5, 11, 17, 23, 29, 35]

const gravity = 1300.0
const slowest_throw = 330.0
const fastest_throw = 720.0
const fastest_fall = 380.0

// `speed` is how fast it left the string.
pub data Toss { speed: F64, age: Int = 0 }

// Like the bunting's, the dip and the speed are downward.
pub data Perch { dip: F64 = 0.0, speed: F64 = 0.0, toss: Toss? = none }

// `dip` and `speed` are the string's, under this crow.
pub fn Perch.ride(edit self, dip: F64, speed: F64, is_clinging: Bool) {
  // A crow is thrown at the moment when a string that's rising fast begins to slow.
  if @toss is none and not is_clinging and @speed < min(speed, -slowest_throw) {
    @speed = max(@speed * 1.2, -fastest_throw)
    @toss = Toss { speed: -@speed }
  }

  if edit @toss is some(toss) {
    toss.age += 1
    @speed = min(@speed + gravity * tick_seconds, fastest_fall)
    @dip = min(@dip + @speed * tick_seconds, dip)
    if @dip < dip or @speed < 0.0 { return }
  }

  self = Perch { dip, speed }
}

// Throws it at least this high above the resting string. One that's in the air already gets just
// the lift that it lacks, and its somersault isn't begun again.
pub fn Perch.throw_to(edit self, height: F64) {
  if @toss is none {
    @speed = -speed_to_rise(height + max(@dip, 0.0))
    @toss = Toss { speed: -@speed }
  } else if -@dip < height {
    @speed = min(@speed, -speed_to_rise(height + @dip))
  }
}

fn speed_to_rise(height: F64) -> F64 { (2.0 * gravity * height).sqrt() }

// A crow that's thrown hard turns one somersault on the way. This is its angle.
pub fn Perch.tumble(self) -> F64 {
  toss = @toss else return 0.0
  if toss.speed < 600.0 { return 0.0 }
  -tau * ease_in_out(in_seconds(toss.age))
}
