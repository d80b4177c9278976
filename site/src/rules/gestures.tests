// Helpers that fling the scarecrow for other tests.
import math { tau }
import ./festival { Festival }
import ./fling { Fling, Recording, pose_of }
import ./manner { manner_of }
import ./plane { Point, point }
import ./rumor { Rumor }
import ./scarecrow { Scarecrow }
import ./skeleton { Grip }
import ./stunt { Stunt }
import ./ticks { second }

// A browser saved these when a whirl there and back was a droop, and a flat loop was a spin.
pub const whirl_saved_as_soup: Str = embed "golden/soup.json"
pub const shake_saved_as_oil: Str = embed "golden/oil.json"

// The path has a point for each tick.
pub fn record(grip: Grip, path: [Point]) -> Fling? {
  var scarecrow = Scarecrow(), recording = Recording(grip)
  scarecrow.grab(grip)
  for pull in path {
    scarecrow.pull_to(pull)
    scarecrow.tick()
    recording.add_held(pose_of(scarecrow))
  }

  scarecrow.let_go()
  while not recording.is_complete() {
    scarecrow.tick()
    recording.add_lashing(pose_of(scarecrow))
  }

  recording.finish()
}

pub fn fling_along(grip: Grip, path: [Point]) -> Fling {
  record(grip, path) else panic("the pull was too short")
}

pub fn fling_of(stunt: Stunt) -> Fling {
  fling_along(stunt.grip, List.filled_by(stunt.ticks, tick => stunt.pull(tick + 1)))
}

pub fn rumor_of(stunt: Stunt) -> Rumor {
  fling = fling_of(stunt)
  Rumor(fling, manner_of(fling))
}

// Half a second's pull in a straight line.
pub fn straight_to(end: Point) -> List<Point> {
  List.filled_by(60, tick => end * (F64(tick + 1) / 60.0))
}

// Half a second for each turn round an oval whose top is home. A negative count goes the other way.
pub fn round_oval(width: F64, height: F64, counts: [Int]) -> List<Point> {
  counts.flat_map(count => List.filled_by(60 * count.abs(), tick => {
    angle = tau * F64(tick + 1) / (if count < 0 { -60.0 } else { 60.0 })
    point(width * angle.sin(), height * (1.0 - angle.cos())) / 2.0
  }))
}

// Half a second for each, 200 wide and 100 tall, and crossing at home.
pub fn figures_of_eight(count: Int) -> List<Point> {
  List.filled_by(60 * count, tick => {
    angle = tau * F64(tick + 1) / 60.0
    point(100.0 * angle.sin(), 50.0 * (2.0 * angle).sin())
  })
}

// Three droops have filled the field and earned their cuttings, and all is quiet again.
pub fn sold_out_festival() -> Festival {
  var festival = Festival()
  for _ in 0..3 {
    festival.grab(:hat)
    festival.pull_to(point(0.0, 90.0))
    for tick in 0..20 * second {
      if tick == second / 2 { festival.let_go() }
      festival.tick()
    }
  }

  _ = festival.take_cues()
  festival
}

// A test that calls this is run at both paces.
pub fn either_field() -> Festival {
  if each(false, true) { sold_out_festival() } else { Festival() }
}
