// The festival, and whoever has hold of something in it. The page changes it only through here.
// Points are on the stage, and each pointer has a number.
import ./bunting { Pluck, last_knot }
import ./cue { Cue }
import ./festival { Festival, begins_a_fling, has_same_flings, moves_the_flings_on }
import ./hand { Hand }
import ./mosaic { rows, section_at }
import ./plane { Point, origin }
import ./puppeteer { Puppeteer, has_same_stunt }
import ./scarecrow { Scarecrow }
import ./scrapbook { Scrapbook }
import ./stage { Stage }
import ./stunt { Stunt }
import ./ticks { second }
import ./verdicts { Tale }

pub type Game {
  pub readonly festival: Festival = Festival(),
  puppeteer: Puppeteer = Puppeteer(),
  grasping_pointer: Int? = none,
  plucking_pointer: Int? = none,
  plucking_at: Point = origin,

  // The end of the last tick that began with a pointer or a stunt on him.
  handled_until: ProofOnly<Int> = proof_only(0),
}
  // Five seconds after he's left alone, he's exactly as he began.
  claim if not @is_handled() and @festival.now >= @handled_until + 5 * second {
    @festival.scarecrow.is_home() and identical(@festival.scarecrow, Scarecrow())
  }
  claim @festival.scarecrow.wobble_left <= max(0, @handled_until + 5 * second - @festival.now)
  // He's never left held with nothing holding him.
  claim @is_handled() or @festival.scarecrow.hold is none
  claim @puppeteer.is_pressing() == (@grasping_pointer is not none)
  // Only a press takes hold of him, and only a button starts a stunt.
  claim every method except [press] {
    @grasping_pointer is none or @grasping_pointer == old @grasping_pointer
  }
  claim every method except [start_stunt] {
    @puppeteer.stunt_ticks_left() <= old @puppeteer.stunt_ticks_left()
  }
  claim every method except [tick] {
    @festival.now == old @festival.now and @handled_until == old @handled_until
  }
  claim every method except [tick, move, start_stunt] { has_same_flings(old @festival, @festival) }
  // A pull is being recorded just when a hand or a stunt is really pulling.
  claim @festival.is_winding_up == (@puppeteer.is_pulling() or @puppeteer.stunt_ticks_left() > 0)
  claim not (@puppeteer.is_pulling() and @puppeteer.stunt_ticks_left() > 0)

// No fling or encore has been begun, ended or displaced, and a stunt hasn't even been jogged.
spec fn costs_nothing(before: Game, after: Game) -> Bool {
  has_same_flings(before.festival, after.festival)
    and after.festival.encore == before.festival.encore
    and after.festival.is_winding_up == before.festival.is_winding_up
    and has_same_stunt(before.puppeteer, after.puppeteer)
    and (before.puppeteer.stunt_ticks_left() == 0
      or identical(after.festival.scarecrow, before.festival.scarecrow))
}

spec fn Game.is_handled(self) -> Bool {
  @grasping_pointer is not none or @puppeteer.stunt_ticks_left() > 0
}

pub fn Game.new() -> Game { Game {} }

pub fn Game.is_grabbing(self) -> Bool {
  @grasping_pointer is not none or @plucking_pointer is not none
}

pub fn Game.is_behind_the_hand(self) -> Bool {
  @puppeteer.is_pulling() and @festival.scarecrow.is_lagging()
}

pub fn Game.is_handle(self, at: Point) -> Bool { @hand_at(at) is not none or @is_on_bunting(at) }

fn Game.hand_at(self, at: Point) -> Hand? {
  Hand.grasping(@festival.scarecrow, at - @festival.stage.foot())
}

fn Game.is_on_bunting(self, at: Point) -> Bool {
  @festival.stage.is_on_bunting(@festival.bunting, @festival.room, at)
}

pub fn Game.move_to(edit self, stage: Stage) { @puppeteer.move_to(edit @festival, stage) }

pub fn Game.restock(edit self, take book: Scrapbook) { @festival.restock(book) }

pub fn Game.ask_for_encore(edit self, tale: Tale) { @festival.ask_for_encore(tale) }

pub fn Game.take_cues(edit self) -> List<Cue> { @festival.take_cues() }

pub fn Game.tick(edit self) {
  claim @festival.now == old @festival.now + 1
  claim moves_the_flings_on(old @festival, @festival)
  claim @puppeteer.is_pulling() == old @puppeteer.is_pulling()
  claim @handled_until == if old @is_handled() { @festival.now } else { old @handled_until }
  claim @puppeteer.stunt_ticks_left() == max(0, old @puppeteer.stunt_ticks_left() - 1)

  spec was_handled = @is_handled()
  @puppeteer.advance_stunt(edit @festival)
  if @plucking_pointer is not none { @hold_bunting() }
  @festival.tick()
  @handled_until = proof_only(if was_handled { @festival.now } else { @handled_until })
}

pub fn Game.start_stunt(edit self, stunt: Stunt) {
  // Only another fling's pull can refuse it, so a click can't.
  claim if not old @puppeteer.is_pulling() and old @puppeteer.stunt_ticks_left() == 0 {
    begins_a_fling(old @festival, @festival)
  } else {
    identical(self, old self)
  }

  @puppeteer.start_stunt(edit @festival, stunt)
}

// The button's pluck leaves the bunting to a pointer that has it, and then returns false.
pub fn Game.begin_pluck(edit self) -> Bool {
  if @plucking_pointer is not none { return false }
  @festival.hold_bunting(Pluck { knot: last_knot / 2, dip: 120.0 })
  true
}

pub fn Game.end_pluck(edit self) {
  if @plucking_pointer is none { @festival.release_bunting() }
}

// This is done at every tick too, since the bunting can be hauled from under a pointer that's
// still.
fn Game.hold_bunting(edit self) {
  @festival.hold_bunting(@festival.stage.pluck_at(@plucking_at, @festival.room))
}

// One pointer at a time can hold the scarecrow, while another holds the bunting.
pub fn Game.press(edit self, pointer: Int, at: Point) {
  claim costs_nothing(old self, self)
  claim if old @grasping_pointer is none and old @hand_at(at) is not none {
    @grasping_pointer == pointer
      and identical(@puppeteer.click_start(), some(at - @festival.stage.foot()))
  } else {
    @grasping_pointer == old @grasping_pointer and identical(@puppeteer, old @puppeteer)
  }

  if @grasping_pointer is none and @hand_at(at) is some(hand) {
    @grasping_pointer = pointer
    @puppeteer.press(edit @festival, hand)
  } else if @plucking_pointer is none and @is_on_bunting(at) {
    @plucking_pointer = pointer
    @plucking_at = at
    @hold_bunting()
  }
}

pub fn Game.move(edit self, pointer: Int, at: Point) {
  spec stage = old @festival.stage
  claim if old @grasping_pointer != pointer { costs_nothing(old self, self) }
  claim if old @puppeteer.is_pulling() { costs_nothing(old self, self) }

  // A click becomes a new fling when its pointer has gone 12 pixels, and no sooner.
  claim if old @grasping_pointer == pointer and old @puppeteer.click_start() is some(start) {
    if (at - stage.foot() - start).max_abs_component() * stage.zoom < 12.0 {
      costs_nothing(old self, self) and identical(@puppeteer, old @puppeteer)
    } else {
      @puppeteer.is_pulling() and begins_a_fling(old @festival, @festival)
    }
  }

  if @plucking_pointer == pointer {
    @plucking_at = at
    @hold_bunting()
  }

  if @grasping_pointer == pointer { @puppeteer.move(edit @festival, at - @festival.stage.foot()) }
}

pub fn Game.lift(edit self, pointer: Int) {
  claim if not old @puppeteer.is_pulling() or old @grasping_pointer != pointer {
    costs_nothing(old self, self)
  }

  // Lifting the pointer that has him lets him go, unless it only clicked during a stunt. Lifting
  // any other does nothing to him.
  claim if old @grasping_pointer == pointer {
    @grasping_pointer is none
      and (@festival.scarecrow.hold is none or old @puppeteer.stunt_ticks_left() > 0)
  } else {
    @grasping_pointer == old @grasping_pointer
      and identical(@festival.scarecrow, old @festival.scarecrow)
  }

  if @grasping_pointer == pointer { @release_scarecrow() }
  if @plucking_pointer == pointer { @release_bunting() }
}

pub fn Game.lift_all(edit self) {
  claim if not old @puppeteer.is_pulling() { costs_nothing(old self, self) }
  claim @grasping_pointer is none and @plucking_pointer is none
  claim @festival.scarecrow.hold is none or old @puppeteer.stunt_ticks_left() > 0
  claim if old @plucking_pointer is not none { @festival.bunting.pluck is none }

  @release_scarecrow()
  @release_bunting()
}

fn Game.release_scarecrow(edit self) {
  @grasping_pointer = none
  @puppeteer.lift(edit @festival)
}

fn Game.release_bunting(edit self) {
  if @plucking_pointer.take() is not none { @festival.release_bunting() }
}

// Each tile goes back to where it began, which mosaic.stet shows is where the pattern has it.
pub proof fn every_tile_comes_back(game: Game) {
  require not game.is_handled() and game.festival.now >= game.handled_until + 5 * second
  claim every row in rows {
    every tile in row.tiles {
      identical(
        section_at(game.festival.scarecrow, row.limb, row.down).place(tile),
        section_at(Scarecrow(), row.limb, row.down).place(tile),
      )
    }
  }
}
