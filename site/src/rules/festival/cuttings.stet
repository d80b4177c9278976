// Which tales are on their way to the book, and what happens when they get there.
part of festival

fn Festival.tales_on_their_way(self) -> List<Tale> {
  claim every tale: Tale {
    result.has(tale) == any show in @shows { is_bringing(show, tale, @now) }
  }

  @shows
    .filter(show => show.billing != :encore and @now <= show.punch_line())
    .map(show => show.tale)
}

// Returns whether the book has a new one.
fn Festival.paste_cuttings(edit self) -> Bool {
  claim pastes_the_punch_lines(@shows, @now, old @book, @book)

  var has_new_cutting = false
  for done, show in @shows {
    invariant pastes_the_punch_lines(@shows[..done], @now, old @book, @book)

    if show.billing == :encore or @now != show.punch_line() { continue }
    if @book.paste(Cutting { tale: show.tale, fling: show.rumor.fling }) {
      @cues.push(:pasted(show.tale))
      has_new_cutting = true
    }
  }

  has_new_cutting
}

// The ceremony waits until the last crow has finished the rumor that filled the book.
fn Festival.start_ceremony(edit self, has_new_cutting: Bool) {
  if has_new_cutting and @book.is_full() {
    finale = @show_of(last_rank) else panic("a cutting is pasted in during the last crow's turn")
    @ceremony_start = finale.turn_end(last_rank)
  }

  if @ceremony_start == @now { @cues.push(:ceremony_began) }
}

// The rest of this file is what the claims about that mean.

// No cutting is changed or lost. An empty place is filled just when the last crow says its punch
// line, and with the fling that it's performing.
spec fn pastes_the_punch_lines(
  shows: [Show],
  now: Int,
  before: Scrapbook,
  after: Scrapbook,
) -> Bool {
  every tale: Tale {
    if before.has(tale) {
      after.fling_of(tale) == before.fling_of(tale)
    } else if after.fling_of(tale) is some(fling) {
      any show in shows { earns(show, tale, now) and show.rumor.fling == fling }
    } else {
      every show in shows { not earns(show, tale, now) }
    }
  }
}

spec fn earns(show: Show, tale: Tale, now: Int) -> Bool {
  show.billing != :encore and show.tale == tale and now == show.turn_due(5)
}

// The newest show has a tale of its own manner. That's the first which is neither in the book nor
// on its way, if there is one. An encore doesn't count as on its way.
spec fn tells_the_first_new_tale(festival: Festival) -> Bool {
  newest = festival.shows.last() else return false
  newest.tale.manner == manner_of(newest.rumor.fling) and every tale: Tale {
    if tale.manner == newest.tale.manner and is_new(tale, festival) {
      is_new(newest.tale, festival) and newest.tale.place <= tale.place
    }
  }
}

spec fn is_new(tale: Tale, festival: Festival) -> Bool {
  not festival.book.has(tale) and every index, show in festival.shows {
    index == festival.shows.size - 1 or not is_bringing(show, tale, festival.now)
  }
}

spec fn is_bringing(show: Show, tale: Tale, now: Int) -> Bool {
  show.billing != :encore and show.tale == tale and now <= show.turn_due(5)
}
