// The bunting is a taut string of knots, which move only up and down. Its two ends are tied.
import ./ticks { tick_seconds }

pub const last_knot = 40
pub type Knot = Int where 0 < it < last_knot

const tension = 22000.0
const friction = 45.0
const drag = 2.2
const steps_per_tick = 3
const deepest_pluck = 240.0

// A tap on a flag draws the string down by up to this much.
const shallowest_pluck = 55.0

pub data Pluck { knot: Knot, dip: F64 }

// A knot's dip is how far it is below where it hangs at rest.
pub type Bunting {
  pub readonly dips: [F64; last_knot + 1] = [0.0; last_knot + 1],
  pub readonly speeds: [F64; last_knot + 1] = [0.0; last_knot + 1],
  pub readonly pluck: Pluck? = none,
}

pub fn Bunting.new() -> Bunting { Bunting {} }

pub fn Bunting.hold(edit self, pluck: Pluck) {
  @pluck = Pluck { ..pluck, dip: pluck.dip.clamp(-deepest_pluck, deepest_pluck) }
}

// A tap would do nothing to a real string, so it counts as a flick.
pub fn Bunting.let_go(edit self) {
  pluck = @pluck.take() else return
  if @dips[pluck.knot].abs() < shallowest_pluck { @strike(pluck.knot, -1100.0) }
}

// Sets a knot moving down at this speed, and those near it more slowly.
pub fn Bunting.strike(edit self, struck: Knot, speed: F64) {
  for knot in 1..last_knot {
    @speeds[knot] += speed * (-F64(knot - struck).powi(2) / 30.0).exp()
  }
}

// Presses on a knot for one tick, as hard as it would take to hold it at this dip.
pub fn Bunting.weigh_down(edit self, knot: Knot, dip: F64) {
  firmness = tension * F64(last_knot) / F64(knot * (last_knot - knot))
  @speeds[knot] += dip * firmness * tick_seconds
}

pub fn Bunting.tick(edit self) {
  seconds = tick_seconds / F64(steps_per_tick)
  for _ in 0..steps_per_tick {
    for knot in 1..last_knot {
      pull = tension * kink(@dips, knot) + friction * kink(@speeds, knot)
      @speeds[knot] += (pull - drag * @speeds[knot]) * seconds
    }

    if @pluck is some(pluck) { @speeds[pluck.knot] = (pluck.dip - @dips[pluck.knot]) * 16.0 }
    for knot in 1..last_knot { @dips[knot] += @speeds[knot] * seconds }
  }
}

fn kink(values: [F64], knot: Int) -> F64 {
  values[knot - 1] + values[knot + 1] - 2.0 * values[knot]
}
