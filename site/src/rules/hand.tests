import ./plane { point }
import ./ticks { second }

fn grip_at(x: F64, y: F64) -> Grip? { Hand.grasping(Scarecrow(), point(x, y))?.grip }

expect grip_at(60.0, -360.0) == :hat
expect grip_at(-170.0, -200.0) == :left_sleeve
expect grip_at(100.0, -230.0) == :right_sleeve
expect grip_at(0.0, -30.0) is none
expect grip_at(300.0, -400.0) is none

test "a pull starts from nothing, and ends with the tip in the hand" {
  hand = Hand.grasping(Scarecrow(), point(20.0, -380.0)) else panic("it missed his hat")
  expect hand.pull(point(20.0, -380.0)).length() < 1e-9
  expect (hand.pull(point(600.0, -432.0)) - point(600.0, 0.0)).length() < 1e-9
}

fn stretched(grip: Grip, pull: Point) -> Scarecrow {
  var scarecrow = Scarecrow()
  scarecrow.grab(grip)
  scarecrow.pull_to(pull)
  for _ in 0..second { scarecrow.tick() }
  scarecrow
}

test "a stretched sleeve can be caught by its very end" {
  scarecrow = stretched(:left_sleeve, point(-380.0, -190.0))
  end = scarecrow.position(Grip.left_sleeve.limb.tip())
  expect Hand.grasping(scarecrow, end)?.grip == :left_sleeve
}
