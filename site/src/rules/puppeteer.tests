import ./manner { Manner }
import ./plane { point }
import ./skeleton { Grip }
import ./stage { Stage }
import ./ticks { second }

type Percent = Int where 0 <= it < 100
type Slip = Int where -11 <= it <= 11

// A stunt, a pause, and a click that begins and ends anywhere in the two.
data Round { stunt: Stunt, pause: u8, grip: Grip, from: Percent, to: Percent, slip: (Slip, Slip) }

data Session {
  puppeteer: Puppeteer = Puppeteer(),
  festival: Festival = Festival(),
  reviewed: List<(Manner, Int)> = [],
}

// Notes the kind and the length of each fling that's reviewed.
fn Session.run(edit self, ticks: Int) {
  for _ in 0..ticks {
    @puppeteer.advance_stunt(edit @festival)
    @festival.tick()
    if @festival.take_cues().has(:star_awarded) and @festival.shows.last() is some(show) {
      @reviewed.push((show.rumor.manner, show.rumor.fling.poses.size))
    }
  }
}

// Presses this grip wherever it is, moves the pointer, and lifts it after a while.
fn Session.drag(edit self, grip: Grip, pixels: Point, ticks: Int) {
  start = @festival.scarecrow.position(grip.limb.tip() - 1)
  hand = Hand.grasping(@festival.scarecrow, start) else panic("it missed him")
  @puppeteer.press(edit @festival, hand)
  @puppeteer.move(edit @festival, start + pixels / @festival.stage.zoom)
  @run(ticks)
  @puppeteer.lift(edit @festival)
}

test "clicks make no difference to what's reviewed, whenever they come" (
  rounds: [Round; 3],
  is_on_phone: Bool,
) {
  stage = Stage.fitting(800.0, if is_on_phone { 300.0 } else { 860.0 })
  var quiet = Session {}, clicked = Session {}
  quiet.festival.move_to(stage)
  clicked.festival.move_to(stage)
  for round in rounds {
    ticks = round.stunt.ticks + 1 + 2 * Int(round.pause)
    quiet.puppeteer.start_stunt(edit quiet.festival, round.stunt)
    quiet.run(ticks)

    pressed = ticks * min(round.from, round.to) / 100
    lifted = ticks * max(round.from, round.to) / 100
    clicked.puppeteer.start_stunt(edit clicked.festival, round.stunt)
    clicked.run(pressed)
    clicked.drag(round.grip, point(F64(round.slip.0), F64(round.slip.1)), lifted - pressed)
    clicked.run(ticks - lifted)
  }

  quiet.run(8 * second)
  clicked.run(8 * second)
  expect not quiet.reviewed.is_empty()
  expect clicked.reviewed == quiet.reviewed
  expect clicked.festival.scarecrow.is_home()
}

test "a real pull is a new fling, whenever he's caught" (stunt: Stunt, delay: u8) {
  var session = Session {}
  session.puppeteer.start_stunt(edit session.festival, stunt)
  session.run(3 * Int(delay))
  session.drag(:hat, point(0.0, -1200.0), second / 2)
  session.run(8 * second)
  expect session.reviewed.last()?.0 == :boing
}

test "a click doesn't cancel a stunt that has just begun" {
  var session = Session {}
  session.puppeteer.start_stunt(edit session.festival, :droop)
  session.drag(:hat, point(0.0, 0.0), 0)
  session.run(8 * second)
  expect session.reviewed == [(:droop, 310)]
}
