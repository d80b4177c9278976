import ./cue { Cue, Happening }
import ./festival { Festival }
import ./gestures { Struck, book_without, fling_him, fling_of, path_of, sold_out_festival }
import ./scrapbook { Scrapbook }
import ./stunt { Stunt }

// All that has been heard in a festival, and each pose that each crow has struck.
data Notes { heard: List<Happening> = [], struck: Struck = Struck {} }

fn Notes.add(edit self, edit festival: Festival) {
  for cue in festival.take_cues() { @heard.push(Happening { cue, at: festival.now }) }
  @struck.note(festival)
}

data Visit { festival: Festival, notes: Notes = Notes {} }

fn Visit.run(edit self, ticks: Int) {
  for _ in 0..ticks {
    @festival.tick()
    @notes.add(edit @festival)
  }
}

fn Visit.fling(edit self, stunt: Stunt) {
  fling_him(
    edit @festival,
    stunt.grip,
    path_of(stunt),
    after_tick: (edit festival) => @notes.add(edit festival),
  )
}

fn Visit.times_of(self, cue: Cue) -> List<Int> {
  @notes.heard.filter(happening => happening.cue == cue).map(happening => happening.at)
}

// How long after the one before each crow began, in the show that has this place in the visit.
fn Visit.handovers(self, show: Int) -> List<Int> {
  starts = List.filled_by(cast_size, rank => @times_of(:turn_began(rank))[show])
  List.filled_by(last_rank, rank => starts[rank + 1] - starts[rank])
}

const leisurely: List<Int> = [210, 210, 210, 210, 210]
const hot: List<Int> = [120, 120, 120, 120, 120]

test "hot gossip is the same rumor and cutting as in an empty field, with the crows a second apart" (
  stunt: Stunt,
) {
  var empty = Visit { festival: Festival() }, full = Visit { festival: sold_out_festival() }
  full.festival.restock(Scrapbook())
  began = copy full.festival.now
  empty.fling(stunt)
  full.fling(stunt)
  empty.run(20 * second)
  full.run(20 * second)
  expect empty.handovers(0) == leisurely and full.handovers(0) == hot
  expect full.notes.struck == empty.notes.struck
    and full.notes.struck.by[0] == fling_of(stunt).poses
  expect full.festival.book == empty.festival.book and full.festival.book.count() == 1

  tale = Tale.all.first_where(tale => full.festival.book.has(tale)) else panic("none was pasted")
  for (cue, sooner) in [
    (Cue.star_awarded, 0),
    (:turn_began(0), 0),
    (:pasted(tale), 450),
    (:twanged, 450),
  ] {
    expect full.times_of(cue) == [began + empty.times_of(cue)[0] - sooner]
  }
}

// Three droops have been reviewed, and the last guest will land at the tick that's returned.
fn nearly_sold_out() -> (Visit, Int) {
  var visit = Visit { festival: Festival() }
  for pause in [20, 20, 3] {
    visit.fling(:droop)
    visit.run(pause * second)
  }

  var later = copy visit.festival
  while later.crowd.seated(later.now) < 100 { later.tick() }
  (visit, later.now)
}

test "it's hot if its star comes as the last guest lands, and leisurely if that's a tick sooner" {
  (early, expected) = each((0, hot), (1, leisurely))
  (begun, sold_out_at) = nearly_sold_out()
  var visit = begun
  visit.run(sold_out_at - early - Stunt.lash.ticks - 3 * second / 2 - visit.festival.now)
  visit.fling(:lash)
  visit.run(20 * second)
  expect visit.times_of(:star_awarded)[3] == sold_out_at - early
  expect visit.handovers(2) == leisurely and visit.handovers(3) == expected
}

test "an encore of hot gossip is leisurely, and has the same poses" (stunt: Stunt) {
  var premiere = Visit { festival: sold_out_festival() }
  premiere.festival.restock(Scrapbook())
  premiere.fling(stunt)
  tale = Tale.all.first_where(tale => tale.manner.name == stunt.name) else panic("no such kind")
  premiere.run(20 * second)
  var encore = Visit { festival: premiere.festival }
  encore.festival.ask_for_encore(tale)
  encore.run(20 * second)
  expect premiere.handovers(0) == hot and encore.handovers(0) == leisurely
  expect encore.notes.struck == premiere.notes.struck
}

test "hot gossip that catches up with an encore waits for the last crow, and no longer" {
  var visit = Visit { festival: sold_out_festival() }
  encored = copy visit.festival.book.fling_of(:soup)?.poses else panic("no cutting")
  visit.festival.ask_for_encore(:soup)
  visit.run(1)
  visit.fling(:lash)
  visit.run(20 * second)
  expect visit.handovers(0) == leisurely and visit.handovers(1) == [120, 120, 120, 120, 209]
  starts = visit.times_of(:turn_began(last_rank))
  expect starts[1] - starts[0] == encored.size + 2 * second / 5
  expect visit.notes.struck.by[last_rank].size == encored.size + fling_of(:lash).poses.size
}

// A fling, or an encore if there's none, and then a pause.
data Turn { stunt: Stunt?, pause: u8 }

test "as the field sells out, each crow begins when its pace says, or as soon as it's free" (
  turns: [Turn; 6],
) {
  var visit = Visit { festival: nearly_sold_out().0.festival }
  var free_at = List.filled_by(cast_size, rank => visit.festival.shows[0].turn_end(rank))
  var expected =
    List.filled_by(cast_size, rank => [visit.festival.shows[0].turn_start(rank)].list())
  for turn in turns {
    if turn.stunt is some(stunt) {
      visit.fling(stunt)
    } else {
      visit.festival.ask_for_encore(:soup)
    }

    latest = copy visit.festival.shows.last()?.start
    while visit.festival.shows.last()?.start == latest or visit.festival.shows.is_empty() {
      visit.run(1)
    }

    show = copy visit.festival.shows[visit.festival.shows.size - 1]
    is_hot = turn.stunt is not none and visit.festival.crowd.seated(visit.festival.now) == 100
    var due = show.start
    for rank in 0..cast_size {
      if is_hot { due = max(due, free_at[rank]) }
      expect due >= free_at[rank]
      expected[rank].push(due)
      free_at[rank] = due + show.rumor.fling.poses.size + 2 * second / 5
      due += if is_hot { second } else { 7 * second / 4 }
    }

    visit.run(2 * Int(turn.pause))
  }

  visit.run(20 * second)

  // A cue is heard at the end of its tick.
  for rank, starts in expected {
    expect visit.times_of(:turn_began(rank)) == starts.map(start => start + 1)
  }
}

test "the ceremony follows hot gossip's finale, and so comes sooner" {
  var visit = Visit { festival: sold_out_festival() }
  visit.festival.restock(book_without(:peas))
  visit.fling(:shake)
  visit.run(20 * second)
  finale_ends = visit.times_of(:turn_began(0))[0] + 5 * second + visit.notes.struck.by[0].size + 48
  expect visit.times_of(:ceremony_began) == [finale_ends]
}
