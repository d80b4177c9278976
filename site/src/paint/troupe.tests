import ../rules/fling { pose_of }
import ../rules/pose { Pose }
import ../rules/gestures {
  either_field, fling_along, fling_him, path_of, record, sold_out_festival, straight_to,
}
import ../rules/plane { heading }
import ../rules/scarecrow
import ../rules/scrapbook { Cutting, Scrapbook }
import ../rules/skeleton { Grip, homes }

// What's left of windows of 1280 by 920 and 390 by 800, above the bar.
const desktop = Stage.fitting(1280.0, 860.0)
const phone = Stage.fitting(390.0, 694.0)

// What's seen of one crow in the course of a show.
data Sighting {
  // The furthest that the part which was grabbed goes the way of the pull, from the crow's feet.
  stretch: F64 = 0.0,
  // The least room between its face and the window's edges, while it performs on the string.
  clearance: F64 = 1e9,
  // How near the top of the window its head gets, and how far it's thrown above its perch.
  top: F64 = 1e9,
  thrown: F64 = 0.0,
}

// The tip of its hat or of its tongue is the furthest from the middle of a face.
fn radius_of(look: Face) -> F64 {
  max(52.5, point(6.0 + 52.5 * look.rudeness, 21.6).length() + 4.75) * (1.0 + 0.3 * look.rudeness)
}

fn movement_of(puppet: Puppet, grip: Grip) -> Point {
  match grip {
    :hat => puppet.neck.tip - crow.resting_head
    :left_sleeve => puppet.left.tip - crow.spread_wing(-1.0, 0.0).tip
    :right_sleeve => puppet.right.tip - crow.spread_wing(1.0, 0.0).tip
  }
}

fn clearance_of(stage: Stage, festival: Festival, rank: Int) -> F64 {
  act = festival.act_of(rank) else panic("it isn't performing")
  puppet = acting_puppet(stage, festival, rank, act)
  head = feet_of(stage, festival, rank) + puppet.neck.tip
  min(min(head.x, stage.width - head.x), min(head.y, stage.height - head.y))
    - radius_of(puppet.face)
}

// A crow that's been thrown may leave the window.
fn expect_faces_in_view(stage: Stage, festival: Festival) {
  for rank, perch in festival.perches {
    if festival.show_of(rank) is none or perch.toss is not none { continue }
    expect clearance_of(stage, festival, rank) >= 0.0
  }
}

// Pulls him, holds him a moment, lets go, and watches the whole show, at each pace.
fn watch(stage: Stage, grip: Grip, pull: Point) -> List<Sighting> {
  var festival = either_field(), sightings = List.filled(cast_size, Sighting {})
  reviews = copy festival.reviews
  festival.move_to(stage)
  fling_him(edit festival, grip, straight_to(pull) + List.filled(60, pull))
  while festival.reviews == reviews or not festival.shows.is_empty() {
    festival.tick()
    for rank, perch in festival.perches {
      edit seen = sightings[rank]
      seen.thrown = max(seen.thrown, -perch.dip)
      act = festival.act_of(rank) else continue
      if perch.toss is not none { continue }
      seen.clearance = min(seen.clearance, clearance_of(stage, festival, rank))

      if act.performance.strength < 1.0 { continue }
      puppet = acting_puppet(stage, festival, rank, act)
      seen.stretch = max(seen.stretch, movement_of(puppet, grip).dot(direction(pull)))
      if festival.now > festival.shows[0].climax() { continue }
      seen.top = min(seen.top, feet_of(stage, festival, rank).y + puppet.neck.tip.y)
    }
  }

  sightings
}

fn expect_to_build_up(sightings: [Sighting]) {
  for rank in 1..cast_size {
    expect sightings[rank].stretch > 1.15 * sightings[rank - 1].stretch
  }

  for seen in sightings { expect seen.clearance >= 0.0 }
}

test "pulled 600 to either side, each head goes further than the one before, and stays in view" {
  sightings = watch(desktop, :hat, point(each(600.0, -600.0), 0.0))
  expect_to_build_up(sightings)
  expect sightings[0].stretch > 115.0 and sightings[5].stretch > 340.0
  expect sightings[3].thrown > 150.0 and sightings[4].thrown > 150.0
}

test "pulled 340 up, each head goes higher than the one before, and stays in view" {
  sightings = watch(desktop, :hat, point(0.0, -340.0))
  expect_to_build_up(sightings)
  expect sightings[0].stretch > 65.0 and sightings[5].stretch > 195.0
  expect sightings[..5].all(seen => sightings[5].top < seen.top - 30.0)
}

test "on a phone, pulled to the right edge, the last crow goes furthest, and stays in view" {
  sightings = watch(phone, :hat, point(360.0, 0.0))
  expect_to_build_up(sightings)
  expect sightings[0].stretch > 65.0 and sightings[5].stretch > 200.0
}

test "even a twitch builds up along the line, from a full fifth of its size" {
  across = each(20.0, -20.0, -86.0)
  sightings = watch(desktop, :hat, point(across, 0.0))
  expect_to_build_up(sightings)
  expect sightings[0].stretch > across.abs() * 0.19
}

test "a huge haul across a very wide window still twangs the fifth crow into the sky" {
  sightings = watch(Stage.fitting(1377.0, 260.0), :hat, point(-2277.0, -356.0))
  expect sightings[4].thrown > 150.0
}

test "a show that has begun is fitted again if the window changes" {
  var festival = Festival()
  festival.move_to(desktop)
  fling_him(edit festival, :hat, straight_to(point(600.0, 0.0)))
  while festival.show_of(5) is none { festival.tick() }
  festival.move_to(phone)
  while festival.show_of(5) is not none {
    expect clearance_of(phone, festival, 5) >= 0.0
    festival.tick()
  }
}

test "the first crow is posed as he was, and each of the rest as its own impression has it" (
  grip: Grip,
) {
  var festival = Festival(), seen = List<Pose>(), frames = [0; cast_size], rudest = [0.0; cast_size]
  festival.move_to(desktop)
  festival.grab(grip)
  for tick in 0..2000 {
    if tick < 60 { festival.pull_to(point(4.0, -1.0) * F64(tick + 1)) } else { festival.let_go() }
    festival.tick()
    seen.push(pose_of(festival.scarecrow))
    for rank in 0..cast_size {
      act = festival.act_of(rank) else continue
      if act.performance.strength != 1.0 { continue }
      frame = frames[rank]
      pose = if rank == 0 { seen[frame] } else { festival.shows[0].rumor.impressions[rank][frame] }
      puppet = acting_puppet(desktop, festival, rank, act)
      for part in Grip.all {
        expect (movement_of(puppet, part) * 5.0 - pose.at(part).to_point()).length() < 1e-9
      }

      expect ((puppet.body - crow.belly) * 5.0 - pose.body.to_point()).length() < 1e-9
      rudest[rank] = puppet.face.rudeness
      frames[rank] += 1
    }
  }

  expect frames == [240; cast_size]
  for rank in 1..cast_size { expect rudest[rank] > rudest[rank - 1] }
}

type Pixels = Int where 260 <= it <= 2600
type Tenths = Int where 0 <= it <= 10

// A place in the window. Tenths make its edges and corners likely.
data Spot { across: Tenths, down: Tenths }

// The window goes on below the stage, by as much as the tallest bar.
fn pull_to_spot(stage: Stage, grip: Grip, spot: Spot) -> Point {
  window_height = stage.height + 106.0 / stage.zoom
  end = point(stage.width * F64(spot.across), window_height * F64(spot.down)) / 10.0
  end - stage.foot() - homes[grip.limb.tip()]
}

test "a pull to anywhere in any window builds up along the line, in view and at a good size" (
  size: (Pixels, Pixels),
  grip: Grip,
  spot: Spot,
) {
  stage = Stage.fitting(F64(size.0), F64(size.1))
  pull = plane.limited(pull_to_spot(stage, grip, spot), scarecrow.longest_pull)
  if pull.length() < 20.0 { return }
  sightings = watch(stage, grip, pull)
  expect_to_build_up(sightings)
  expect sightings[0].stretch > min(50.0, pull.length() / 6.0)

  // The last crow's neighbors are thrown at least their own height.
  expect sightings[3].thrown > 100.0 and sightings[4].thrown > 100.0
}

// A pull to a spot, which then sweeps round him for up to two turns.
data Sweep { grip: Grip, spot: Spot, ticks: u8, pause: u8 }

fn Sweep.path(self, stage: Stage) -> List<Point> {
  pull = pull_to_spot(stage, @grip, @spot)
  straight_to(pull) + List.filled_by(@ticks, tick => pull.rotate(heading(F64(tick) * 0.05)))
}

test "every face stays in view, however wild the flings and however their shows overlap" (
  size: (Pixels, Pixels),
  sweeps: [Sweep; 3],
) {
  stage = Stage.fitting(F64(size.0), F64(size.1))
  var festival = either_field()
  festival.move_to(stage)
  for index, sweep in sweeps {
    fling_him(edit festival, sweep.grip, sweep.path(stage))
    for _ in 0..(if index == 2 { 3000 } else { 4 * Int(sweep.pause) }) {
      festival.tick()
      expect_faces_in_view(stage, festival)
    }
  }
}

test "an encore is fitted to the present window, with every face in view" (
  size: (Pixels, Pixels),
  sweep: Sweep,
) {
  stage = each(phone, Stage.fitting(F64(size.0), F64(size.1)))
  if pull_to_spot(desktop, sweep.grip, sweep.spot).length() < 20.0 { return }
  var book = Scrapbook(), festival = Festival()
  _ = book.paste(Cutting { tale: :oil, fling: fling_along(sweep.grip, sweep.path(desktop)) })
  festival.restock(book)
  festival.move_to(stage)

  // The first begins from the pumpkin, and the second from the bunting.
  for tick in 0..3000 {
    if tick == 0 or tick == 1 + 4 * Int(sweep.pause) { festival.ask_for_encore(:oil) }
    festival.tick()
    expect_faces_in_view(stage, festival)
  }
}

test "every face stays in view while hot gossip catches up with an encore" (
  size: (Pixels, Pixels),
  sweeps: [Sweep; 2],
) {
  stage = each(phone, Stage.fitting(F64(size.0), F64(size.1)))
  paths = sweeps.map(sweep => sweep.path(stage))
  var book = Scrapbook(), festival = sold_out_festival()
  _ = book.paste(Cutting { tale: :oil, fling: record(sweeps[0].grip, paths[0]) else return })
  festival.restock(book)
  festival.move_to(stage)
  festival.ask_for_encore(:oil)
  festival.tick()
  fling_him(edit festival, sweeps[1].grip, paths[1])
  for _ in 0..3000 {
    festival.tick()
    expect_faces_in_view(stage, festival)
  }
}

test "on a phone, a hot spin keeps every face in view, and twangs both neighbors" {
  var festival = sold_out_festival(), thrown = [0.0; cast_size]
  festival.move_to(phone)

  // A button's fling is smaller in a narrow window.
  fling_him(edit festival, :hat, path_of(:spin).map(pull => pull * 0.6))
  for _ in 0..2000 {
    festival.tick()
    expect_faces_in_view(phone, festival)
    for rank, perch in festival.perches { thrown[rank] = max(thrown[rank], -perch.dip) }
  }

  expect festival.book.has(:oil) and thrown[3] > 150.0 and thrown[4] > 150.0
}
