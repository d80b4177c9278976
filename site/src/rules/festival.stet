// Everything in the field, and how each part sets off the others.
import ./bunting { Bunting, Pluck }
import ./perch { Perch, perch_knots }
import ./rumor { cast_size }
import ./plane { Point }
import ./scarecrow { Scarecrow }
import ./skeleton { Grip }

pub type Festival {
  pub readonly now: Int = 0,
  pub readonly scarecrow: Scarecrow = Scarecrow(),
  pub readonly bunting: Bunting = Bunting(),
  pub readonly perches: [Perch; cast_size] = [Perch {}; cast_size],
}

pub fn Festival.new() -> Festival { Festival {} }

pub fn Festival.grab(edit self, grip: Grip) { @scarecrow.grab(grip) }
pub fn Festival.pull_to(edit self, pull: Point) { @scarecrow.pull_to(pull) }
pub fn Festival.let_go(edit self) { @scarecrow.let_go() }

pub fn Festival.hold_bunting(edit self, pluck: Pluck) { @bunting.hold(pluck) }
pub fn Festival.release_bunting(edit self) { @bunting.let_go() }

pub fn Festival.tick(edit self) {
  @now += 1
  @scarecrow.tick()
  @shake_bunting()
}

fn Festival.shake_bunting(edit self) {
  @bunting.tick()
  for rank, knot in perch_knots {
    @perches[rank].ride(@bunting.dips[knot], @bunting.speeds[knot], false)
  }
}
