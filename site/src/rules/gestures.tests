// Helpers that fling the scarecrow, and watch the crows, for other tests.
import math { tau }
import ./festival { Festival }
import ./fling { Fling, Recording, pose_of }
import ./manner { manner_of }
import ./plane { Point, point }
import ./pose { Pose }
import ./rumor { Rumor, cast_size }
import ./scarecrow { Scarecrow }
import ./scrapbook { Cutting, Scrapbook }
import ./skeleton { Grip }
import ./stunt { Stunt }
import ./ticks { second }
import ./verdicts { Tale }

// A browser saved these when a whirl there and back was a droop, and a flat loop was a spin.
pub const whirl_saved_as_soup: Str = embed "golden/soup.json"
pub const shake_saved_as_oil: Str = embed "golden/oil.json"

// He's been held at this pull for a second.
pub fn stretched(grip: Grip, pull: Point) -> Scarecrow {
  var scarecrow = Scarecrow()
  scarecrow.grab(grip)
  scarecrow.pull_to(pull)
  for _ in 0..second { scarecrow.tick() }
  scarecrow
}

// The path has a point for each tick.
pub fn record(grip: Grip, path: [Point]) -> Fling? {
  var scarecrow = Scarecrow(), recording = Recording(grip)
  scarecrow.grab(grip)
  for pull in path {
    scarecrow.pull_to(pull)
    scarecrow.tick()
    recording.add_held(pose_of(scarecrow))
  }

  scarecrow.let_go()
  while not recording.is_complete() {
    scarecrow.tick()
    recording.add_lashing(pose_of(scarecrow))
  }

  recording.finish()
}

pub fn fling_along(grip: Grip, path: [Point]) -> Fling {
  record(grip, path) else panic("the pull was too short")
}

pub fn path_of(stunt: Stunt) -> List<Point> {
  List.filled_by(stunt.ticks, tick => stunt.pull(tick + 1))
}

pub fn fling_of(stunt: Stunt) -> Fling { fling_along(stunt.grip, path_of(stunt)) }

pub fn rumor_of(stunt: Stunt) -> Rumor {
  fling = fling_of(stunt)
  Rumor(fling, manner_of(fling))
}

// Half a second's pull in a straight line.
pub fn straight_to(end: Point) -> List<Point> {
  List.filled_by(60, tick => end * (F64(tick + 1) / 60.0))
}

// Half a second for each turn round an oval whose top is home. A negative count goes the other way.
pub fn round_oval(width: F64, height: F64, counts: [Int]) -> List<Point> {
  counts.flat_map(count => List.filled_by(60 * count.abs(), tick => {
    angle = tau * F64(tick + 1) / (if count < 0 { -60.0 } else { 60.0 })
    point(width * angle.sin(), height * (1.0 - angle.cos())) / 2.0
  }))
}

// Half a second for each, 200 wide and 100 tall, and crossing at home.
pub fn figures_of_eight(count: Int) -> List<Point> {
  List.filled_by(60 * count, tick => {
    angle = tau * F64(tick + 1) / 60.0
    point(100.0 * angle.sin(), 50.0 * (2.0 * angle).sin())
  })
}

// Takes a tick for each point of the path, and then lets go.
pub fn fling_him(
  edit festival: Festival,
  grip: Grip,
  path: [Point],
  after_tick: fn(edit Festival) = do_nothing,
) {
  festival.grab(grip)
  for pull in path {
    festival.pull_to(pull)
    festival.tick()
    after_tick(edit festival)
  }

  festival.let_go()
}

pub fn do_nothing(edit _festival: Festival) {}

// This is none while the crow is only easing in or out.
pub fn pose_struck(festival: Festival, rank: Int) -> Pose? {
  performance = try festival.act_of(rank)?.performance
  if performance.strength == 1.0 { performance.pose } else { none }
}

// The poses that each crow has struck.
pub data Struck { by: List<List<Pose>> = List.filled(cast_size, []) }

pub fn Struck.note(edit self, festival: Festival) {
  for rank in 0..cast_size {
    if pose_struck(festival, rank) is some(pose) { @by[rank].push(pose) }
  }
}

// Three droops have filled the field and earned their cuttings, and all is quiet again.
pub fn sold_out_festival() -> Festival {
  var festival = Festival()
  for _ in 0..3 {
    festival.grab(:hat)
    festival.pull_to(point(0.0, 90.0))
    for tick in 0..20 * second {
      if tick == second / 2 { festival.let_go() }
      festival.tick()
    }
  }

  _ = festival.take_cues()
  festival
}

// A test that calls this is run at both paces.
pub fn either_field() -> Festival {
  if each(false, true) { sold_out_festival() } else { Festival() }
}

pub fn book_without(missing: Tale) -> Scrapbook {
  var book = Scrapbook()
  for tale in Tale.all.filter(tale => tale != missing) {
    _ = book.paste(Cutting { tale, fling: fling_of(:droop) })
  }

  book
}
