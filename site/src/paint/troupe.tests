import ../rules/gestures { straight_to }
import ../rules/skeleton { Grip }

// What's left of windows of 1280 by 920 and 390 by 800, above the bar.
const desktop = Stage.fitting(1280.0, 860.0)
const phone = Stage.fitting(390.0, 694.0)

// What's seen of one crow's turn. `stretch` is the furthest that the part which was grabbed goes
// the way of the pull, measured from the crow's own feet. `clearance` is the least room that its
// face has from the window's edges, unless it has been thrown. `top` is as high as its head gets.
data Sighting { stretch: F64 = 0.0, clearance: F64 = 1e9, top: F64 = 1e9 }

// The tip of its hat or of its tongue is the furthest from the middle of a face.
fn radius_of(look: Face) -> F64 {
  max(52.5, point(6.0 + 52.5 * look.rudeness, 21.6).length() + 4.75) * (1.0 + 0.3 * look.rudeness)
}

fn movement_of(puppet: Puppet, grip: Grip) -> Point {
  match grip {
    :hat => puppet.neck.tip - crow.resting_head
    :left_sleeve => puppet.left.tip - crow.spread_wing(-1.0, 0.0).tip
    :right_sleeve => puppet.right.tip - crow.spread_wing(1.0, 0.0).tip
  }
}

fn clearance_of(stage: Stage, festival: Festival, rank: Int) -> F64 {
  puppet = puppet_of(stage, festival, rank)
  head = feet_of(stage, festival, rank) + puppet.neck.tip
  min(min(head.x, stage.width - head.x), min(head.y, stage.height - head.y))
    - radius_of(puppet.face)
}

fn fling(edit festival: Festival, grip: Grip, path: [Point]) {
  festival.grab(grip)
  for pull in path {
    festival.pull_to(pull)
    festival.tick()
  }

  festival.let_go()
}

// Pulls him, holds him a moment, lets go, and watches the whole show.
fn watch(stage: Stage, grip: Grip, pull: Point) -> List<Sighting> {
  var festival = Festival(), sightings = List.filled(cast_size, Sighting {})
  var heights = [0.0; cast_size]
  fling(edit festival, grip, straight_to(pull) + List.filled(60, pull))
  while festival.reviews == 0 or not festival.shows.is_empty() {
    festival.tick()
    for rank, perch in festival.perches {
      heights[rank] = max(heights[rank], -perch.dip)
      performance = festival.performance(rank) else continue
      if perch.toss is not none { continue }
      edit seen = sightings[rank]
      seen.clearance = min(seen.clearance, clearance_of(stage, festival, rank))

      if performance.strength < 1.0 { continue }
      puppet = puppet_of(stage, festival, rank)
      seen.stretch = max(seen.stretch, movement_of(puppet, grip).dot(direction(pull)))
      if festival.now > festival.shows[0].climax() { continue }
      seen.top = min(seen.top, feet_of(stage, festival, rank).y + puppet.neck.tip.y)
    }
  }

  // The last crow's neighbors are twanged into the sky.
  expect heights[3] > 150.0 and heights[4] > 150.0
  sightings
}

fn expect_to_build_up(sightings: [Sighting]) {
  for rank in 1..cast_size {
    expect sightings[rank].stretch > 1.15 * sightings[rank - 1].stretch
  }

  for seen in sightings { expect seen.clearance >= 0.0 }
}

test "pulled 600 to either side, each head goes further than the one before, and stays in view" {
  sightings = watch(desktop, :hat, point(each(600.0, -600.0), 0.0))
  expect_to_build_up(sightings)
  expect sightings[0].stretch > 115.0 and sightings[5].stretch > 340.0
}

test "pulled 340 up, each head goes higher than the one before, and stays in view" {
  sightings = watch(desktop, :hat, point(0.0, -340.0))
  expect_to_build_up(sightings)
  expect sightings[0].stretch > 65.0 and sightings[5].stretch > 195.0
  expect sightings[..5].all(seen => sightings[5].top < seen.top - 30.0)
}

test "on a phone, pulled to the right edge, the last crow goes furthest, and stays in view" {
  sightings = watch(phone, :hat, point(360.0, 0.0))
  expect_to_build_up(sightings)
  expect sightings[0].stretch > 65.0 and sightings[5].stretch > 200.0
}
