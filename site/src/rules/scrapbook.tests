import ./game { Game }
import ./stage { Stage }
import ./stunt { Stunt }
import ./ticks { second }

fn Game.run(edit self, ticks: Int) {
  for _ in 0..ticks { @tick() }
}

// Presses a button, waits this long after its review, and returns the tale that it got.
fn Game.tell(edit self, stunt: Stunt, seconds: Int) -> Tale {
  reviews = copy @festival.reviews
  @start_stunt(stunt)
  while @festival.reviews == reviews { @tick() }
  tale = copy @festival.shows[@festival.shows.size - 1].tale
  @run(seconds * second)
  tale
}

test "a cutting is pasted in just as the last crow speaks, and has the fling that earned it" {
  var game = Game()
  _ = game.tell(:droop, 0)
  fling = copy game.festival.shows[0].rumor.fling
  loop {
    expect game.festival.book.count() == 0
    game.tick()
    cues = game.take_cues()
    expect cues.has(:pasted(:soup)) == cues.has(:turn_began(5))
    if cues.has(:turn_began(5)) { break }
  }

  expect game.festival.book.count() == 1 and game.festival.book.fling_of(:soup) == fling
}

test "at any pace, a kind's rumors come in order and then take turns" (stunt: Stunt, pause: u8) {
  var game = Game()
  told = List.filled_by(7, _ => game.tell(stunt, Int(pause) / 16))
  expect told.all(tale => tale.manner.name == stunt.name)
  expect told.map(tale => tale.place) == match stunt {
    :droop | :lash | :spin => [0, 1, 2, 0, 1, 2, 0]
    else => [0, 1, 0, 1, 0, 1, 0]
  }
}

test "a rumor that comes round again changes no cutting, even if the first was still on its way" {
  var game = Game(), first = List<Fling>()
  for width in [1200.0, 1100.0, 1000.0, 900.0] {
    // A button's fling is smaller in a narrower window, so no two of these are alike.
    game.move_to(Stage.fitting(width, 860.0))
    _ = game.tell(:twitch, 0)
    first.push(game.festival.shows[game.festival.shows.size - 1].rumor.fling)
  }

  game.run(20 * second)
  expect first[0] != first[2]
  expect game.festival.book.fling_of(:moth) == first[0]
  expect game.festival.book.fling_of(:mice) == first[1]
  expect game.take_cues().filter(cue => cue is :pasted(_)) == [:pasted(:moth), :pasted(:mice)]
}

test "a gap in the book is filled first, and the same rumor never comes twice running" {
  var book = Scrapbook()
  for tale in [Tale.soup, :turnip] {
    _ = book.paste(Cutting { tale, fling: Fling { grip: :hat } })
  }

  expect book.next_tale(:droop, [], none) == :compost
  expect book.next_tale(:droop, [:compost], :compost) == :turnip
  expect book.next_tale(:droop, [:compost, :turnip], :turnip) == :soup
}
