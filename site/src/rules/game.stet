// The festival, and whoever has hold of something in it. The page changes it only through here.
// Points are on the stage, and each pointer has a number.
import ./bunting { Pluck, last_knot }
import ./cue { Cue }
import ./festival { Festival }
import ./hand { Hand }
import ./plane { Point, origin }
import ./puppeteer { Puppeteer }
import ./stage { Stage }
import ./stunt { Stunt }

pub type Game {
  pub readonly festival: Festival = Festival(),
  puppeteer: Puppeteer = Puppeteer(),
  grasping_pointer: Int? = none,
  plucking_pointer: Int? = none,
  plucking_at: Point = origin,
}

pub fn Game.new() -> Game { Game {} }

pub fn Game.is_grabbing(self) -> Bool {
  @grasping_pointer is not none or @plucking_pointer is not none
}

pub fn Game.is_handle(self, at: Point) -> Bool { @hand_at(at) is not none or @is_on_bunting(at) }

fn Game.hand_at(self, at: Point) -> Hand? {
  Hand.grasping(@festival.scarecrow, at - @festival.stage.foot())
}

fn Game.is_on_bunting(self, at: Point) -> Bool {
  @festival.stage.is_on_bunting(@festival.bunting, @festival.room, at)
}

pub fn Game.move_to(edit self, stage: Stage) { @festival.move_to(stage) }

pub fn Game.take_cues(edit self) -> List<Cue> { @festival.take_cues() }

pub fn Game.tick(edit self) {
  @puppeteer.advance_stunt(edit @festival)
  if @plucking_pointer is not none { @hold_bunting() }
  @festival.tick()
}

pub fn Game.start_stunt(edit self, stunt: Stunt) { @puppeteer.start_stunt(edit @festival, stunt) }

// The button's pluck leaves the bunting to a pointer that has it, and then returns false.
pub fn Game.begin_pluck(edit self) -> Bool {
  if @plucking_pointer is not none { return false }
  @festival.hold_bunting(Pluck { knot: last_knot / 2, dip: 120.0 })
  true
}

pub fn Game.end_pluck(edit self) {
  if @plucking_pointer is none { @festival.release_bunting() }
}

// This is done at every tick too, since the bunting can be hauled from under a pointer that's
// still.
fn Game.hold_bunting(edit self) {
  @festival.hold_bunting(@festival.stage.pluck_at(@plucking_at, @festival.room))
}

// One pointer at a time can hold the scarecrow, while another holds the bunting.
pub fn Game.press(edit self, pointer: Int, at: Point) {
  if @grasping_pointer is none and @hand_at(at) is some(hand) {
    @grasping_pointer = pointer
    @puppeteer.press(edit @festival, hand)
  } else if @plucking_pointer is none and @is_on_bunting(at) {
    @plucking_pointer = pointer
    @plucking_at = at
    @hold_bunting()
  }
}

pub fn Game.move(edit self, pointer: Int, at: Point) {
  if @plucking_pointer == pointer {
    @plucking_at = at
    @hold_bunting()
  }

  if @grasping_pointer == pointer { @puppeteer.move(edit @festival, at - @festival.stage.foot()) }
}

pub fn Game.lift(edit self, pointer: Int) {
  if @grasping_pointer == pointer { @release_scarecrow() }
  if @plucking_pointer == pointer { @release_bunting() }
}

pub fn Game.lift_all(edit self) {
  @release_scarecrow()
  @release_bunting()
}

fn Game.release_scarecrow(edit self) {
  @grasping_pointer = none
  @puppeteer.lift(edit @festival)
}

fn Game.release_bunting(edit self) {
  if @plucking_pointer.take() is not none { @festival.release_bunting() }
}
