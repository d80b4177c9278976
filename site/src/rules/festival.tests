import ./gestures {
  Struck, either_field, fling_along, fling_him, pose_struck, sold_out_festival, straight_to,
}
import ./plane { point }
import ./pose { Pose }

fn Festival.run(edit self, ticks: Int) {
  for _ in 0..ticks { @tick() }
}

test "the critic performs just what the scarecrow did, tick for tick, from the bunting" (
  grip: Grip,
) {
  var festival = Festival(), seen = List<Pose>(), struck = Struck {}
  festival.grab(grip)
  festival.pull_to(point(400.0, -100.0))
  for tick in 0..8 * second {
    if tick == 20 { festival.let_go() }
    festival.tick()
    seen.push(pose_of(festival.scarecrow))
    struck.note(festival)
    expect festival.act_of(0) is none or festival.critic.duty == :on_bunting
  }

  expect struck.by[0] == seen[..200]
  expect festival.reviews == 1
}

test "each crow performs its whole impression, behind the crow that it's copying" {
  var festival = Festival(), struck = Struck {}
  fling_him(edit festival, :hat, straight_to(point(500.0, 0.0)))
  festival.run(2 * second)
  impressions = copy festival.shows[0].rumor.impressions
  while not festival.shows.is_empty() {
    festival.tick()
    struck.note(festival)
    for rank in 1..cast_size { expect struck.by[rank].size <= struck.by[rank - 1].size }
  }

  expect struck.by == impressions
}

test "only the last crow twangs its neighbors into the sky, and it always does" (grip: Grip) {
  (x, y) = each((15.0, 0.0), (20.0, 90.0), (0.0, -300.0), (-700.0, 100.0), (2500.0, 0.0))
  var festival = either_field(), highest = [0.0; cast_size]
  fling_him(edit festival, grip, straight_to(point(x, y)))
  while festival.act_of(5) is none {
    festival.tick()
    expect festival.perches.all(perch => perch.toss is none)
  }

  while festival.act_of(5) is not none {
    expect festival.perches[5].toss is none
    festival.tick()
    for rank, perch in festival.perches { highest[rank] = max(highest[rank], -perch.dip) }
  }

  expect highest[4] > 150.0 and highest[3] > 150.0
  festival.run(6 * second)
  expect festival.perches.all(perch => perch.toss is none)
}

test "however suddenly he's yanked, every crow is still on the string when it twangs" (
  grip: Grip,
  x: i8,
  y: i8,
  held: u8,
) {
  if x == 0 and y == 0 { return }
  var festival = either_field()
  fling_him(edit festival, grip, List.filled(10 + Int(held), point(F64(x), F64(y)) * 15.0))
  while not festival.take_cues().has(:twanged) {
    expect festival.perches.all(perch => perch.toss is none)
    festival.tick()
  }

  festival.run(second / 3)
  expect festival.perches[3].toss is not none and festival.perches[4].toss is not none
}

// Runs for a second, and returns how high the lower of the last crow's neighbors is thrown.
fn Festival.height_of_throw(edit self) -> F64 {
  var highest = [0.0; cast_size]
  for _ in 0..second {
    @tick()
    for rank, perch in @perches { highest[rank] = max(highest[rank], -perch.dip) }
  }

  min(highest[3], highest[4])
}

fn Festival.height_of_next_twang(edit self) -> F64 {
  while not @take_cues().has(:twanged) { @tick() }
  @height_of_throw()
}

test "a quick flick ends with the neighbors in the sky too" {
  var festival = Festival()
  fling_him(edit festival, :hat, List.filled_by(17, tick => point(-11.0, 12.0) * F64(tick + 1)))
  height = festival.height_of_next_twang()
  expect height > 150.0
}

// The hand swings across and down at speeds of its own, which makes flicks, shakes and spins.
data Scribble { grip: Grip, size: u8, across: i8, down: i8, ticks: u8 }

test "however he's flung, each twang throws both neighbors well over their own height" (
  scribbles: [Scribble; 3],
) {
  var festival = either_field()
  for scribble in scribbles {
    path = List.filled_by(1 + Int(scribble.ticks).pow(2) / 150, tick => {
      swung = point(F64(scribble.across), F64(scribble.down)) * (F64(tick) / 500.0)
      point(swung.x.cos(), swung.y.sin()) * (50.0 + 5.0 * F64(scribble.size))
    })

    fling_him(edit festival, scribble.grip, path)
    height = festival.height_of_next_twang()
    expect height > 150.0
  }
}

test "a pluck bounces a crow in the middle of its performance, and it carries on" {
  rank = each(0..cast_size)
  var festival = Festival()
  fling_him(edit festival, :hat, straight_to(point(500.0, 0.0)))
  while festival.act_of(rank) is none { festival.tick() }
  festival.hold_bunting(Pluck { knot: perch_knots[rank], dip: 150.0 })
  festival.run(second / 4)
  festival.release_bunting()
  festival.run(second / 2)
  expect festival.perches[rank].toss is not none and festival.act_of(rank) is not none
}

test "neither a click nor a pull that goes nowhere loses a fling before its review" {
  is_click = each(true, false)
  var festival = Festival()
  fling_him(edit festival, :hat, straight_to(point(500.0, 0.0)))
  if is_click { festival.hold_still(:hat) } else { festival.grab(:hat) }
  festival.let_go()
  festival.run(10 * second)
  expect festival.reviews == 1
}

test "flings at any pace never give a crow two turns at once, and the last is reviewed" (
  gaps: [u8; 4],
) {
  var festival = either_field()
  for gap in gaps {
    fling_him(edit festival, :hat, straight_to(point(300.0, 0.0)))
    for _ in 0..Int(gap) * 2 {
      festival.tick()
      for rank in 0..cast_size {
        expect festival.shows.count(show => show.performance(rank, festival.now) is not none) <= 1
      }
    }
  }

  fling_him(edit festival, :left_sleeve, straight_to(point(-300.0, 0.0)))
  festival.run(7 * second)
  expect festival.shows.last()?.rumor.fling.grip == :left_sleeve
}

test "nobody comes until there's news, and three flings pack the field" {
  var festival = Festival()
  festival.run(20 * second)
  expect festival.crowd.seated(festival.now) == 0
  for expected in [21, 60, 100, 100] {
    fling_him(edit festival, :hat, straight_to(point(300.0, 0.0)))
    festival.run(18 * second)
    expect festival.crowd.seated(festival.now) == expected
  }
}

test "his tiles clack as he lashes, and not while he's still" {
  var festival = Festival()
  festival.run(second)
  expect festival.take_cues() == []
  fling_him(edit festival, :hat, straight_to(point(600.0, 0.0)))
  expect festival.take_cues().last() == :flung(1.0)
  festival.run(5 * second)
  expect festival.take_cues().count(cue => cue is :clacked(_)) > 30
  festival.run(15 * second)
  later = festival.take_cues()
  expect not later.any(cue => cue is :clacked(_))
  expect later.count(cue => cue == :twanged) == 1 and later.has(:tossed(4))
}

// An encore of a haul whose lashing was cut short, and a quick yank that follows close behind it.
fn twangs_close_together(haul: Point, lashing: Int, yank: Point, held: Int) -> List<F64> {
  whole = fling_along(:hat, straight_to(haul))
  cut_short = Fling { ..whole, poses: whole.poses[..whole.windup + lashing].list() }
  var festival = sold_out_festival(), book = Scrapbook()
  _ = book.paste(Cutting { tale: :county, fling: cut_short })
  festival.restock(book)
  festival.ask_for_encore(:county)
  festival.tick()
  fling_him(edit festival, :hat, List.filled(held, yank))

  // The second twang may come during the first's throw, so each is followed in a copy.
  var heights = List<F64>()
  for _ in 0..25 * second {
    festival.tick()
    if not festival.take_cues().has(:twanged) { continue }
    var later = copy festival
    heights.push(later.height_of_throw())
  }

  heights
}

test "hot gossip twangs neighbors that are still coming down from the twang before" {
  (haul, lashing, yank, held) = each((900.0, 60, 500.0, 5), (100.0, 30, 100.0, 23))
  heights = twangs_close_together(point(haul, 0.0), lashing, point(yank, 0.0), held)
  expect heights.size == 2 and heights.all(height => height > 150.0)
}

test "however closely hot gossip follows an encore, both twangs throw both neighbors" (
  haul: (u8, i8),
  yank: (u8, i8),
  lashing: u8,
  held: u8,
) {
  (hauled, yanked) = (pull_from(haul), pull_from(yank))
  heights = twangs_close_together(hauled, min(Int(lashing), 180), yanked, 5 + Int(held) / 4)
  expect heights.size == 2 and heights.all(height => height > 150.0)
}

fn pull_from(size: (u8, i8)) -> Point { point(100.0 + 8.0 * F64(size.0), 4.0 * F64(size.1)) }

test "a neighbor that's twanged while it's still performing hot gossip carries on in the air" {
  var festival = sold_out_festival(), struck = Struck {}, aloft = 0
  fling_him(edit festival, :hat, straight_to(point(500.0, 0.0)))
  festival.run(2 * second)
  impression = copy festival.shows[0].rumor.impressions[4]
  while not festival.shows.is_empty() {
    festival.tick()
    struck.note(festival)
    if pose_struck(festival, 4) is not none and festival.perches[4].toss is not none { aloft += 1 }
  }

  // It began a second before the last crow, and so has half a second of lashing left.
  expect struck.by[4] == impression and aloft == second / 2 - 1
}
