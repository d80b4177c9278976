import ./game { Game, run }
import ./gestures { Struck, book_without }
import ./keepsake
import ./rumor { cast_size }
import ./stage { Stage }
import ./stunt { Stunt }
import ./ticks { second }

// Presses a button, waits this long after its review, and returns the tale that it got.
fn Game.tell(edit self, stunt: Stunt, seconds: Int) -> Tale {
  reviews = copy @festival.reviews
  @start_stunt(stunt)
  while @festival.reviews == reviews { @tick() }
  tale = copy @festival.shows[@festival.shows.size - 1].tale
  run(edit self, seconds * second)
  tale
}

test "a cutting is pasted in just as the last crow speaks, and has the fling that earned it" {
  var game = Game()
  _ = game.tell(:droop, 0)
  fling = copy game.festival.shows[0].rumor.fling
  loop {
    expect game.festival.book.count() == 0
    game.tick()
    cues = game.take_cues()
    expect cues.has(:pasted(:soup)) == cues.has(:turn_began(5))
    if cues.has(:turn_began(5)) { break }
  }

  expect game.festival.book.count() == 1 and game.festival.book.fling_of(:soup) == fling
}

test "at any pace, a kind's rumors come in order and then take turns" (stunt: Stunt, pause: u8) {
  var game = Game()
  told = List.filled_by(7, _ => game.tell(stunt, Int(pause) / 16))
  expect told.all(tale => tale.manner.name == stunt.name)
  expect told.map(tale => tale.place) == match stunt {
    :droop | :lash | :spin => [0, 1, 2, 0, 1, 2, 0]
    else => [0, 1, 0, 1, 0, 1, 0]
  }
}

test "a rumor that comes round again changes no cutting, even if the first was still on its way" {
  var game = Game(), first = List<Fling>()
  for width in [1200.0, 1100.0, 1000.0, 900.0] {
    // A button's fling is smaller in a narrower window, so no two of these are alike.
    game.move_to(Stage.fitting(width, 860.0))
    _ = game.tell(:twitch, 0)
    first.push(game.festival.shows[game.festival.shows.size - 1].rumor.fling)
  }

  run(edit game, 20 * second)
  expect first[0] != first[2]
  expect game.festival.book.fling_of(:moth) == first[0]
  expect game.festival.book.fling_of(:mice) == first[1]
  expect game.take_cues().filter(cue => cue is :pasted(_)) == [:pasted(:moth), :pasted(:mice)]
}

test "a gap in the book is filled first, and the same rumor never comes twice running" {
  var book = Scrapbook()
  for tale in [Tale.soup, :turnip] {
    _ = book.paste(Cutting { tale, fling: Fling { grip: :hat } })
  }

  expect book.next_tale(:droop, [], none) == :compost
  expect book.next_tale(:droop, [:compost], :compost) == :turnip
  expect book.next_tale(:droop, [:compost, :turnip], :turnip) == :soup
}

// What each crow strikes at full strength, until the last show is over.
fn Game.watch(edit self) -> Struck {
  var struck = Struck {}
  while @festival.shows.is_empty() { @tick() }
  while not @festival.shows.is_empty() {
    @tick()
    struck.note(@festival)
  }

  struck
}

test "an encore is the same poses and a twang, with no scarecrow, star or crowd" (
  stunt: Stunt,
  size: (u8, u8),
  is_reloaded: Bool,
) {
  var game = Game()
  game.start_stunt(stunt)
  premiere = game.watch()
  tale = Tale.all.first_where(tale => game.festival.book.has(tale)) else panic("none was pasted")
  if is_reloaded {
    text = keepsake.text_of(game.festival.book.fling_of(tale) else panic("it has gone"))
    var book = Scrapbook()
    _ = book.paste(keepsake.cutting_from(tale, text) else panic("it's unreadable"))
    game = Game()
    game.restock(book)
  }

  game.move_to(Stage.fitting(F64(size.0) * 10.0, F64(size.1) * 10.0))
  _ = game.take_cues()
  before = copy game.festival
  game.ask_for_encore(tale)
  encore = game.watch()
  expect encore == premiere
  cues = game.take_cues()
  expect cues.has(:twanged) and cues.has(:tossed(3)) and cues.has(:tossed(4))
  expect not cues.any(cue => cue is :star_awarded | :pasted(_) | :clacked(_) | :flung(_))
  expect game.festival.scarecrow.is_home() and game.festival.book == before.book
  expect game.festival.reviews == before.reviews
  expect game.festival.crowd.landings == before.crowd.landings
}

test "an encore doesn't change which rumor comes next, even while it's on its way" {
  var game = Game()
  for _ in 0..3 { _ = game.tell(:droop, 12) }
  game.ask_for_encore(each(Tale.soup, :compost))
  run(edit game, second)
  expect game.festival.shows.last()?.billing == :encore
  next = game.tell(:droop, 0)
  expect next == :soup
}

test "an encore of a cutting that has since gone doesn't bring it back, or stand in for it" {
  var game = Game()
  _ = game.tell(:droop, 15)
  game.ask_for_encore(:soup)
  game.tick()
  game.restock(Scrapbook())
  next = game.tell(:droop, 5)
  expect next == :soup and game.festival.book.count() == 0
}

// One request comes during the fling, and another after a pause, and then there's another pause.
data Round { stunt: Stunt, early: u8, late: u8, pause: u8 }

test "among encores at any pace, each fling is reviewed first, and no crow has two turns" (
  rounds: [Round; 3],
) {
  var game = Game()
  _ = game.tell(:wave, 12)
  for round in rounds {
    reviews = copy game.festival.reviews
    game.start_stunt(round.stunt)
    var tick = 0
    while game.festival.reviews == reviews or tick <= 3 * Int(round.late) + 3 * Int(round.pause) {
      if tick == round.early or tick == 3 * Int(round.late) { game.ask_for_encore(:corn) }
      was_waiting = game.festival.encore is not none
      game.tick()
      tick += 1
      expect tick < 20 * second
      expect game.festival.reviews > reviews or (game.festival.encore is not none) == was_waiting
      for rank in 0..cast_size {
        turns =
          game.festival.shows.count(show => show.performance(rank, game.festival.now) is not none)
        expect turns <= (if game.festival.is_away(rank) { 0 } else { 1 })
      }
    }
  }

  run(edit game, 8 * second)
  expect game.festival.reviews == 4 and game.festival.encore is none
}

test "the suggestion moves on to another kind once this one's places are spoken for" {
  var game = Game()
  for suggested in [Manner.twitch, :twitch, :droop] {
    expect game.festival.suggestion() == suggested
    _ = game.tell(:twitch, 0)
  }
}

test "there's one ceremony, as the seventeenth cutting's finale ends, and none for a repeat" {
  var game = Game()
  game.restock(book_without(:peas))
  _ = game.tell(:droop, 20)
  _ = game.tell(:shake, 0)
  while not game.festival.shows.is_empty() {
    expect game.festival.ceremony_age() is none or game.festival.ceremony_age() == 0
    game.tick()
  }

  expect game.festival.ceremony_age() == 1 and game.festival.book.is_full()
  game.ask_for_encore(:peas)
  _ = game.tell(:shake, 30)
  expect game.take_cues().count(cue => cue == :ceremony_began) == 1
  expect game.festival.ceremony_age() is none
}

test "emptying the book calls the ceremony off, and another tab's filling it doesn't call one" {
  var game = Game()
  game.restock(book_without(:peas))
  _ = game.tell(:shake, each(12, 16))
  full = copy game.festival.book
  expect full.is_full()
  game.restock(Scrapbook())
  game.restock(full)
  for _ in 0..10 * second {
    game.tick()
    expect game.festival.ceremony_age() is none
  }
}
