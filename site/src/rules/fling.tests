import ./gestures { fling_along, record, straight_to }
import ./plane { point }

test "a fling has the pull, and then a second and a half of lashing" (grip: Grip) {
  fling = fling_along(grip, straight_to(point(0.0, -300.0)))
  expect fling.windup == 60 and fling.poses.size == 240
  expect -300 <= fling.poses[59].at(grip).y <= -280
}

test "a click isn't a fling, even if it slips a little" {
  expect record(:hat, []) is none
  expect record(:hat, straight_to(point(6.0, 3.0))) is none
  expect record(:hat, straight_to(point(20.0, 3.0))) is not none
}

test "holding him still for ages doesn't lose the pull" {
  end = point(400.0, 0.0)
  fling = fling_along(:hat, straight_to(end) + List.filled(20 * second, end))
  expect fling.windup < second
  expect fling.poses[0].head.reach() < 10
  expect fling.pull().last() == Offset { x: 400 }
}

type Tremor = Int where -5 <= it <= 5

test "however a hand trembles as it holds him, the pull is kept, and so is where it let go" (
  grip: Grip,
  tremors: [(Tremor, Tremor); 8],
  pace: u8,
) {
  end = point(400.0, -100.0)
  places = tremors.map(((x, y)) => end + point(F64(x), F64(y)))
  held = List.filled_by(6 * second, tick => places[tick / (1 + Int(pace) / 8) % 8])
  fling = fling_along(grip, straight_to(end) + held + List.filled(12, places[0]))
  is_pull_kept = fling.poses[..60] == fling_along(grip, straight_to(end)).poses[..60]
  expect is_pull_kept
  expect fling.pull().last() == Offset.nearest(places[0])
}

test "a long, slow pull is recorded to its end, and without a jump" (length: u8) {
  end = point(100.0 + 4.0 * F64(length), 0.0)
  pull = fling_along(:hat, List.filled_by(1200, tick => end * (F64(tick + 1) / 1200.0))).pull()
  expect (pull[pull.size - 1].to_point() - end).length() < 3.0
  for tick in 1..pull.size { expect 0 <= pull[tick].x - pull[tick - 1].x < 12 }
}

test "only the last three seconds of a long pull are kept" {
  fling = fling_along(:hat, List.filled_by(1000, tick => point(F64(tick), 0.0)))
  expect fling.windup == 360
  expect 630 < fling.poses[0].head.x <= 640
}

test "a pose has his hat, his sleeves and his chest, each to the nearest unit" (grip: Grip) {
  var scarecrow = Scarecrow()
  scarecrow.grab(grip)
  scarecrow.pull_to(point(400.0, -250.0))
  for _ in 0..second { scarecrow.tick() }

  pose = pose_of(scarecrow)
  expect pose.at(grip) == Offset { x: 400, y: -250 }
  for (part, joint) in [(pose.head, 12), (pose.left, 17), (pose.right, 22), (pose.body, 6)] {
    expect (part.to_point() - scarecrow.offset(joint)).max_abs_component() <= 0.5
  }
}
