// What the shows do to the crowd.
part of festival

// Every new impression draws more critics, and the worse his reputation, the more it draws.
fn Festival.spread_news(edit self) {
  claim @crowd.landings == after_the_news(old @crowd.landings, @shows, @now)

  for done, show in @shows {
    invariant @crowd.landings == after_the_news(old @crowd.landings, @shows[..done], @now)

    for rank in 0..cast_size {
      if show.billing is :premiere(number) and @now == show.turn_start(rank) {
        @crowd.invite(1 + rank + 3 * number, @now)
      }
    }
  }
}

// The crowd joins in a second after the twang, even at an encore.
fn Festival.start_chorus(edit self) {
  for show in @shows {
    if @now == show.climax() { @crowd.chorus = Show { ..show, start: @now + second } }
  }
}

// The rest of this file is what the claims about that mean.

// Guests are invited as each crow begins a premiere, and at no other time.
spec fn after_the_news(landings: [Int], shows: [Show], now: Int) -> [Int] {
  newest = shows.last() else return landings
  earlier = after_the_news(landings, shows[..shows.size - 1], now)
  with_guests(earlier, guests_drawn(newest, now), now)
}

spec fn guests_drawn(show: Show, now: Int) -> Int {
  :premiere(number) = show.billing else return 0
  range_list(0, cast_size)
    .sum(rank => if now == show.turn_due(rank) { 1 + rank + 3 * number } else { 0 })
}
