// What the shows do to the bunting, and what that does to the crows on it.
part of festival

// This is about twice a crow's own height.
const twang_height = 200.0

// The last crow rides out its own flailing. The rest wait for the twang, which would miss them if
// they had already been shaken off.
fn Festival.cling_for_finales(edit self) {
  for show in @shows {
    if @now != show.punch_line() { continue }
    @clinging_until.fill(show.climax())
    @clinging_until[last_rank] = show.turn_end(last_rank)
  }
}

fn Festival.stamp_and_twang(edit self) {
  for show in @shows {
    for rank, knot in perch_knots {
      performance = show.performance(rank, @now) else continue
      @bunting.weigh_down(knot, stamping(show, rank, performance))
    }

    if @now == show.climax() { twang(edit @bunting, edit @perches, show) }
  }
}

// How far a crow's flailing pushes the bunting down. It only amounts to much near the end.
fn stamping(show: Show, rank: Int, performance: Performance) -> F64 {
  effort = min(performance.pose.at(show.rumor.fling.grip).reach(), 1500)

  // In a boing the last crow treads lightly, or it would sink by as much as it outreached the
  // fifth.
  is_heavy = rank == last_rank and show.rumor.manner != :boing
  F64(effort) * performance.strength * (if is_heavy { 0.05 } else { 0.006 })
}

fn twang(edit string: Bunting, edit perches: [Perch; cast_size], show: Show) {
  string.strike(perch_knots[last_rank], -1300.0 - F64(min(show.rumor.fling.reach(), 700)))

  // The string can't be relied on for these two, since a stamp may cancel its twang.
  for rank in last_rank - 2..last_rank { perches[rank].throw_to(twang_height) }
}

fn Festival.shake_bunting(edit self) {
  @bunting.tick()
  for rank, knot in perch_knots {
    is_clinging = @now < @clinging_until[rank]
    @perches[rank].ride(@bunting.dips[knot], @bunting.speeds[knot], is_clinging)
    if @perches[rank].toss?.age == 1 and not @is_away(rank) { @cues.push(:tossed(rank)) }
  }
}
