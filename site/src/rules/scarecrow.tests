import ./gestures { stretched }
import ./plane { point }

fn farthest_joint(scarecrow: Scarecrow) -> F64 {
  var farthest = 0.0
  for joint in scarecrow.joints { farthest = max(farthest, joint.offset.length()) }
  farthest
}

test "the grip follows the hand, and the post stays planted" (grip: Grip) {
  scarecrow = stretched(grip, point(700.0, 50.0))
  expect (scarecrow.offset(grip.limb.tip()) - point(700.0, 50.0)).length() < 0.01
  expect scarecrow.position(0) == origin
  expect not scarecrow.is_home()
}

test "he lashes from side to side when he's let go" {
  var scarecrow = stretched(:hat, point(700.0, 50.0))
  scarecrow.let_go()
  var side = 1.0, swings = 0
  for _ in 0..3 * second {
    scarecrow.tick()
    if scarecrow.offset(Grip.hat.limb.tip()).x * side < -80.0 {
      side = -side
      swings += 1
    }
  }

  expect swings >= 4
}

test "he recovers from a pull that makes no sense" {
  var scarecrow = stretched(:hat, point(each(F64.nan(), F64.infinity(), 1e300, 1e9), 1.0))
  expect farthest_joint(scarecrow) < longest_pull + 1.0
  scarecrow.let_go()
  for _ in 0..5 * second { scarecrow.tick() }
  expect scarecrow == Scarecrow()
}

data Yank { grip: Grip, x: i8, y: i8, ticks: u8 }

test "the springs bring him home by themselves, so he never snaps there" (yanks: [Yank; 4]) {
  var scarecrow = Scarecrow()
  for yank in yanks {
    scarecrow.grab(yank.grip)
    scarecrow.pull_to(point(F64(yank.x), F64(yank.y)) * 25.0)
    for _ in 0..=yank.ticks / 4 { scarecrow.tick() }
  }

  scarecrow.let_go()
  while scarecrow.wobble_left > 1 {
    scarecrow.tick()
    expect farthest_joint(scarecrow) < 3.0 * longest_pull
  }

  expect farthest_joint(scarecrow) < 0.1
}

// A hat that's held below its home squashes his spine, which can buckle late.
fn settles_in_hand(grip: Grip, pull: Point) -> Bool {
  var scarecrow = stretched(grip, pull)
  seconds = if grip == :hat and pull.y > 0.0 { 12 } else { 4 }
  for _ in 0..seconds * second { scarecrow.tick() }
  scarecrow.joints.all(joint => joint.velocity.length() < 30.0)
}

test "he comes to rest in a hand that holds still" (grip: Grip, x: i8, y: i8) {
  expect settles_in_hand(grip, point(F64(x), F64(y)) * 5.0)
}

test "he comes to rest even if his squashed spine takes five seconds to buckle the other way" {
  expect settles_in_hand(:hat, point(20.0, 125.0))
  expect settles_in_hand(:hat, point(45.0, 300.0))
}
