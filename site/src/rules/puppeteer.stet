// Whoever is working the scarecrow, which may be a hand or a stunt. Points are measured from his
// foot.
import ./festival { Festival }
import ./hand { Hand }
import ./plane { Point }
import ./stage { Stage }
import ./stunt { Stunt }

data RunningStunt { stunt: Stunt, elapsed: Int = 0 }

pub type Puppeteer { hand: Hand? = none, running_stunt: RunningStunt? = none }

pub fn Puppeteer.new() -> Puppeteer { Puppeteer {} }

// A stunt doesn't interrupt a hand or another stunt, though a hand can take over from a stunt.
pub fn Puppeteer.start_stunt(edit self, edit festival: Festival, stunt: Stunt) {
  if festival.scarecrow.hold is not none { return }
  @running_stunt = RunningStunt { stunt }
  festival.grab(stunt.grip)
}

pub fn Puppeteer.advance_stunt(edit self, edit festival: Festival, stage: Stage) {
  RunningStunt { stunt, elapsed } = @running_stunt.take() else return
  if elapsed == stunt.ticks { return festival.let_go() }

  // Stunts are smaller in a narrow window, so that he stays in sight.
  festival.pull_to(stunt.pull(elapsed + 1) * min(1.0, stage.width / 1200.0))
  @running_stunt = RunningStunt { stunt, elapsed: elapsed + 1 }
}

pub fn Puppeteer.press(edit self, edit festival: Festival, hand: Hand) {
  @hand = hand
  @running_stunt = none
  festival.grab(hand.grip)
}

pub fn Puppeteer.move(self, edit festival: Festival, at: Point) {
  hand = @hand else return
  festival.pull_to(hand.pull(at))
}

pub fn Puppeteer.lift(edit self, edit festival: Festival) {
  if @hand.take() is not none { festival.let_go() }
}
