import ./fling { Fling }
import ./manner { Manner }
import ./plane { heading, origin, point }
import ./skeleton { Grip, homes }
import ./stage { Stage }
import ./ticks { second }

type Percent = Int where 0 <= it < 100
type Slip = Int where -11 <= it <= 11

// A stunt, a pause, and a click that begins and ends anywhere in the two.
data Round { stunt: Stunt, pause: u8, grip: Grip, from: Percent, to: Percent, slip: (Slip, Slip) }

data Review { at: Int, manner: Manner, grip: Grip, windup: Int, length: Int }

data Session {
  puppeteer: Puppeteer = Puppeteer(),
  festival: Festival = Festival(),
  reviews: List<Review> = [],
}

fn Session.run(edit self, ticks: Int) {
  for _ in 0..ticks {
    @puppeteer.advance_stunt(edit @festival)
    @festival.tick()
    if @festival.take_cues().has(:star_awarded) and @festival.shows.last() is some(show) {
      Fling { grip, poses, windup } = show.rumor.fling
      (at, manner) = (@festival.now, show.rumor.manner)
      @reviews.push(Review { at, manner, grip, windup, length: poses.size })
    }
  }
}

fn Session.manners_and_lengths(self) -> List<(Manner, Int)> {
  @reviews.map(review => (review.manner, review.length))
}

// This leaves out the manner, which can depend on where a click left him.
fn Session.timings(self) -> List<(Int, Grip, Int, Int)> {
  @reviews.map(review => (review.at, review.grip, review.windup, review.length))
}

// Presses this grip wherever it is, moves the pointer, and lifts it after a while.
fn Session.drag(edit self, grip: Grip, pixels: Point, ticks: Int) {
  start = @festival.scarecrow.position(grip.limb.tip() - 1)
  hand = Hand.grasping(@festival.scarecrow, start) else panic("it missed him")
  @puppeteer.press(edit @festival, hand)
  @puppeteer.move(edit @festival, start + pixels / @festival.stage.zoom)
  @run(ticks)
  @puppeteer.lift(edit @festival)
}

test "clicks make no difference to what's reviewed, whenever they come" (
  rounds: [Round; 3],
  is_on_phone: Bool,
) {
  stage = Stage.fitting(800.0, if is_on_phone { 300.0 } else { 860.0 })
  var quiet = Session {}, clicked = Session {}
  quiet.festival.move_to(stage)
  clicked.festival.move_to(stage)
  for round in rounds {
    ticks = round.stunt.ticks + 1 + 2 * Int(round.pause)
    quiet.puppeteer.start_stunt(edit quiet.festival, round.stunt)
    quiet.run(ticks)

    pressed = ticks * min(round.from, round.to) / 100
    lifted = ticks * max(round.from, round.to) / 100
    clicked.puppeteer.start_stunt(edit clicked.festival, round.stunt)
    clicked.run(pressed)
    clicked.drag(round.grip, point(F64(round.slip.0), F64(round.slip.1)), lifted - pressed)
    clicked.run(ticks - lifted)
  }

  quiet.run(8 * second)
  clicked.run(8 * second)
  expect not quiet.reviews.is_empty()
  expect clicked.manners_and_lengths() == quiet.manners_and_lengths()
  expect clicked.festival.scarecrow.is_home()
}

test "a real pull is a new fling, whenever he's caught" (stunt: Stunt, delay: u8) {
  var session = Session {}
  session.puppeteer.start_stunt(edit session.festival, stunt)
  session.run(3 * Int(delay))
  session.drag(:hat, point(0.0, -1200.0), second / 2)
  session.run(8 * second)
  expect session.reviews.last()?.manner == :boing
}

test "a click doesn't cancel a stunt that has just begun" {
  var session = Session {}
  session.puppeteer.start_stunt(edit session.festival, :droop)
  session.drag(:hat, point(0.0, 0.0), 0)
  session.run(8 * second)
  expect session.manners_and_lengths() == [(:droop, 310)]
}

test "a click doesn't change which of three quick flings the critic catches" {
  var session = Session {}
  session.puppeteer.start_stunt(edit session.festival, :spin)
  session.run(20 * second)
  if each(false, true) { session.drag(:hat, point(0.0, 0.0), 10) } else { session.run(10) }
  session.run(10 * second)
  for pixels in [point(400.0, 0.0), point(-400.0, -400.0), point(0.0, 500.0)] {
    session.drag(:hat, pixels, second / 3)
  }

  session.run(10 * second)
  expect session.reviews.map(review => review.manner) == [:spin, :boing, :lash]
}

// A pause with a click somewhere in it, and then a curved pull by hand. Lengths of time are
// squared, so that flicks in quick succession are as likely as long waits.
data Haul { pause: u8, click: Click, grip: Grip, angle: u8, curl: i8, ticks: u8 }
data Click { grip: Grip, from: Percent, to: Percent, slip: (Slip, Slip) }

// The path doesn't depend on where he's caught, which a click may have changed.
fn Session.haul(edit self, haul: Haul) {
  tip = haul.grip.limb.tip()
  start = @festival.scarecrow.position(tip)
  @puppeteer.press(edit @festival, Hand { grip: haul.grip, start, slip: origin })
  @puppeteer.move(edit @festival, start + point(50.0, 0.0))
  for tick in 0..=Int(haul.ticks).pow(2) / 150 {
    way = heading(F64(haul.angle) + F64(haul.curl) * F64(tick) / 1000.0)
    @puppeteer.move(edit @festival, homes[tip] + way * (2000.0 - 4.0 * F64(tick)))
    @run(1)
  }

  @puppeteer.lift(edit @festival)
}

test "with clicks or without, the same flings by hand are reviewed, whole and at the same ticks" (
  hauls: [Haul; 4],
) {
  // The critic starts on the bunting, where it spends most of its time.
  var quiet = Session {}
  quiet.puppeteer.start_stunt(edit quiet.festival, :lash)
  quiet.run(7 * second)
  var clicked = copy quiet
  for haul in hauls {
    pause = Int(haul.pause).pow(2) / 50
    quiet.run(pause)
    quiet.haul(haul)

    Click { grip, from, to, slip } = haul.click
    (pressed, lifted) = (pause * min(from, to) / 100, pause * max(from, to) / 100)
    clicked.run(pressed)
    clicked.drag(grip, point(F64(slip.0), F64(slip.1)), lifted - pressed)
    clicked.run(pause - lifted)
    clicked.haul(haul)
  }

  quiet.run(12 * second)
  clicked.run(12 * second)
  expect quiet.reviews.last() is some(last) and last.length == last.windup + 180
  expect quiet.reviews.last()?.grip == hauls[3].grip
  expect clicked.timings() == quiet.timings()
  expect clicked.festival.scarecrow.is_home()
}
