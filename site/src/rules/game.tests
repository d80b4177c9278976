import ./bunting { Knot }
import ./perch { perch_knots }
import ./plane { point }
import ./scarecrow { Scarecrow }
import ./skeleton { Grip }
import ./ticks { second }

// With only three, steps often name the same one.
type Finger = Int where 1 <= it <= 3

type Step =
  | press_him(Finger, Grip)
  | press_bunting(Finger, Knot)
  | move(Finger, x: i8, y: i8)
  | lift(Finger)
  | stunt(Stunt)
  | pluck
  | blur
  | resize(across: u8, down: u8)

pub fn run(edit game: Game, ticks: Int) {
  for _ in 0..ticks { game.tick() }
}

fn Game.place_of(self, grip: Grip) -> Point {
  @festival.stage.foot() + @festival.scarecrow.position(grip.limb.tip() - 1)
}

fn Game.follow(edit self, step: Step) {
  match step {
    :press_him(finger, grip) => @press(finger, @place_of(grip))
    :press_bunting(finger, knot) => @press(finger, @festival.stage.knot(knot, @festival.room))
    :move(finger, x, y) => @move(finger, point(F64(x), F64(y)) * 20.0)
    :lift(finger) => @lift(finger)
    :stunt(stunt) => @start_stunt(stunt)
    :pluck => if @begin_pluck() { @end_pluck() }
    :blur => @lift_all()
    :resize(across, down) => @move_to(Stage.fitting(F64(across) * 10.0, F64(down) * 10.0))
  }
}

test "whatever three fingers and the buttons do at once, he springs home when they stop" (
  steps: [(Step, u8); 16],
  is_blurred: Bool,
) {
  var game = Game()
  for (step, pause) in steps {
    game.follow(step)
    run(edit game, pause / 2)

    // The page waits for this before it lets him go.
    expect pause / 2 < 20 or not game.is_behind_the_hand()
  }

  if is_blurred {
    game.lift_all()
  } else {
    for finger in 1..=3 { game.lift(finger) }
  }

  expect not game.is_grabbing() and game.festival.bunting.pluck is none

  // A button's fling may still be going on.
  for _ in 0..2 * second {
    if game.festival.scarecrow.hold is not none { game.tick() }
  }

  // By the last tick of his wobble, the springs have left it next to nothing to put right.
  expect game.festival.scarecrow.hold is none
  run(edit game, game.festival.scarecrow.wobble_left - 1)
  for joint in 0..skeleton.homes.size {
    expect game.festival.scarecrow.offset(joint).length() < 0.1
  }

  game.tick()
  expect game.festival.scarecrow == Scarecrow()
}

test "a press becomes a pull at 12 pixels, in any direction and at any zoom" {
  zoom = each(0.25, 1.0, 2.0)
  way = each(point(1.0, 0.0), point(0.0, -1.0), point(-1.0, 1.0))
  var game = Game()
  game.move_to(Stage.fitting(1280.0 * zoom, 860.0 * zoom))
  start = game.place_of(:left_sleeve)
  game.press(1, start)
  game.move(1, start + way * 11.9 / zoom)
  expect not game.festival.is_winding_up
  game.move(1, start + way * 12.1 / zoom)
  expect game.festival.is_winding_up
}

test "a click is still a click after the window has changed under it" {
  var game = Game()
  game.move_to(Stage.fitting(1280.0, 860.0))
  start = game.place_of(:hat)
  game.press(1, start)
  game.move_to(Stage.fitting(1000.0, 860.0))
  game.move(1, start + point(1.0, 0.0))
  run(edit game, 20)
  game.lift(1)
  run(edit game, 5 * second)
  expect game.festival.reviews == 0
}

test "the 12 pixels are counted from the pixel that was pressed, however the window changes" (
  first: (u8, u8),
  later: [(u8, u8); 2],
  grip: Grip,
) {
  way = each(point(1.0, 0.0), point(0.0, -1.0), point(-1.0, 1.0))
  var game = Game()
  game.follow(:resize(first.0, first.1))
  pixel = game.place_of(grip) * game.festival.stage.zoom
  game.follow(:press_him(1, grip))
  for (across, down) in later { game.follow(:resize(across, down)) }

  zoom = game.festival.stage.zoom
  game.move(1, (pixel + way * 11.9) / zoom)
  expect not game.festival.is_winding_up
  game.move(1, (pixel + way * 12.1) / zoom)
  expect game.festival.is_winding_up
}

test "each button's fling is of its own kind, even if he's still lashing from another" (
  first: Stunt,
  next: Stunt,
  pause: u8,
  size: (u8, u8),
) {
  var game = Game()
  game.follow(:resize(size.0, size.1))
  game.start_stunt(first)
  run(edit game, first.ticks + 1 + Int(pause))
  game.start_stunt(next)
  run(edit game, 10 * second)
  expect game.festival.shows.last()?.rumor.manner.name == next.name
}

test "a button flings him even while a click is holding him" (stunt: Stunt) {
  var game = Game()
  game.follow(:press_him(1, :hat))
  game.start_stunt(stunt)
  run(edit game, each(10, 3 * second))
  game.lift(1)
  run(edit game, 7 * second)
  expect game.festival.shows.map(show => show.rumor.manner.name) == [stunt.name]
  expect game.festival.scarecrow == Scarecrow()
}

test "neither the Pluck button nor another finger takes the bunting from the finger that has it" {
  var game = Game()
  expect game.begin_pluck()
  game.follow(:press_bunting(1, 5))
  game.end_pluck()
  expect not game.begin_pluck()
  for step in [Step.press_bunting(2, 35), :move(2, 50, 20), :lift(2)] { game.follow(step) }
  expect game.festival.bunting.pluck?.knot == 5
  game.lift(1)
  expect game.festival.bunting.pluck is none
}

// How high a crow is thrown by a tap this far below its feet, or none if that's on his hat.
fn bounce_from_tap(rank: Int, below: Int, ticks: Int) -> F64? {
  var game = Game(), highest = 0.0
  at = game.festival.stage.knot(perch_knots[rank], game.festival.room) + point(0.0, F64(below))
  if game.hand_at(at) is not none { return none }
  game.press(1, at)
  for tick in 0..ticks + second {
    if tick == ticks { game.lift(1) }
    game.tick()
    perch = game.festival.perches[rank]
    if perch.toss is not none { highest = max(highest, -perch.dip) }
  }

  highest
}

test "a tap on the tip of a flag bounces the crow above it" {
  expect bounce_from_tap(1, 32, 12) is some(height) and height > 50.0
}

type Rank = Int where 0 <= it < 6

test "a tap of any length, anywhere from a crow's neck to its flag, bounces it" (
  rank: Rank,
  length: u8,
) {
  for below in -68..55 by 8 {
    height = bounce_from_tap(rank, below, Int(length).pow(2) / 500) else continue
    expect height > 50.0
  }
}
