// Whoever is working the scarecrow, which may be a hand or a stunt. Points are measured from his
// foot.
import ./festival { Festival }
import ./hand { Hand }
import ./plane { Point }
import ./stage { Stage }
import ./stunt { Stunt }
import ./ticks { second }

// A press is only a click until its pointer has gone this far. It's in pixels, since a finger
// slips as far on a small screen as on a large one.
const shortest_drag = 12.0

data Press { hand: Hand, is_pulling: Bool = false }
data RunningStunt { stunt: Stunt, elapsed: Int = 0 }

pub type Puppeteer { pressing: Press? = none, running_stunt: RunningStunt? = none }
  claim if @running_stunt is some(running) { 0 <= running.elapsed <= running.stunt.ticks }

pub fn Puppeteer.new() -> Puppeteer { Puppeteer {} }

pub spec fn Puppeteer.is_pressing(self) -> Bool { @pressing is not none }

pub fn Puppeteer.is_pulling(self) -> Bool { @pressing is some(press) and press.is_pulling }

// Where the press began, if it's still only a click.
pub spec fn Puppeteer.click_start(self) -> Point? {
  if @pressing is some(press) and not press.is_pulling { press.hand.start } else { none }
}

pub spec fn has_same_stunt(one: Puppeteer, other: Puppeteer) -> Bool {
  one.running_stunt == other.running_stunt
}

// This counts the tick at which the stunt lets go, and is 0 if there isn't one.
pub spec fn Puppeteer.stunt_ticks_left(self) -> Int {
  claim 0 <= result <= 2 * second

  running = @running_stunt else return 0
  running.stunt.ticks - running.elapsed + 1
}

// A click stays at its pixel as the stage moves under it, or that would be taken for a pull.
pub fn Puppeteer.move_to(edit self, edit festival: Festival, stage: Stage) {
  if edit @pressing is some(press) and not press.is_pulling {
    pixel = (press.hand.start + festival.stage.foot()) * festival.stage.zoom
    press.hand.start = pixel / stage.zoom - stage.foot()
  }

  festival.move_to(stage)
}

// A stunt doesn't interrupt a pull or another stunt, though a pull can take over from a stunt.
pub fn Puppeteer.start_stunt(edit self, edit festival: Festival, stunt: Stunt) {
  if festival.is_winding_up { return }
  @running_stunt = RunningStunt { stunt }
  festival.grab(stunt.grip)
}

pub fn Puppeteer.advance_stunt(edit self, edit festival: Festival) {
  RunningStunt { stunt, elapsed } = @running_stunt.take() else return
  if elapsed == stunt.ticks { return festival.let_go() }

  // Stunts are smaller in a narrow window, so that he stays in sight.
  festival.pull_to(stunt.pull(elapsed + 1) * min(1.0, festival.stage.width / 1200.0))
  @running_stunt = RunningStunt { stunt, elapsed: elapsed + 1 }
}

// A press may turn out to be a click, so it begins no fling, and leaves a stunt alone.
pub fn Puppeteer.press(edit self, edit festival: Festival, hand: Hand) {
  @pressing = Press { hand }
  if @running_stunt is none { festival.hold_still(hand.grip) }
}

pub fn Puppeteer.move(edit self, edit festival: Festival, at: Point) {
  edit press = @pressing else return
  if not press.is_pulling {
    if (at - press.hand.start).max_abs_component() * festival.stage.zoom < shortest_drag { return }
    press.is_pulling = true
    @running_stunt = none
    festival.grab(press.hand.grip)
  }

  festival.pull_to(press.hand.pull(at))
}

pub fn Puppeteer.lift(edit self, edit festival: Festival) {
  if @pressing.take() is not none and @running_stunt is none { festival.let_go() }
}
