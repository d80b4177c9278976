// Everything in the field, and how each part sets off the others.
import ./plane { Point }
import ./scarecrow { Scarecrow }
import ./skeleton { Grip }

pub type Festival { pub readonly now: Int = 0, pub readonly scarecrow: Scarecrow = Scarecrow() }

pub fn Festival.new() -> Festival { Festival {} }

pub fn Festival.grab(edit self, grip: Grip) { @scarecrow.grab(grip) }
pub fn Festival.pull_to(edit self, pull: Point) { @scarecrow.pull_to(pull) }
pub fn Festival.let_go(edit self) { @scarecrow.let_go() }

pub fn Festival.tick(edit self) {
  @now += 1
  @scarecrow.tick()
}
