// Compares two festivals that differ only by clicks.
part of festival

// A click can change how he lashes, and nothing else about a fling.
spec fn is_same_but_for_lashing(one: Fling?, other: Fling?) -> Bool {
  match (one, other) {
    (some(a), some(b)) => (a.grip, a.windup, a.poses.size) == (b.grip, b.windup, b.poses.size)
      and every tick, pose in a.poses { tick >= a.windup or b.poses[tick] == pose }
    (none, none) => true
    else => false
  }
}

spec fn is_alike(one: Show, other: Show) -> Bool {
  (one.billing, one.start, one.haste) == (other.billing, other.start, other.haste)
    and is_same_but_for_lashing(one.rumor.fling, other.rumor.fling)
}

spec fn are_alike(shows: [Show], others: [Show]) -> Bool {
  shows.size == others.size and every index, show in shows { is_alike(show, others[index]) }
}

// Both have the same flings at the same stages. He may be held in one and free in the other.
spec fn are_in_step(one: Festival, other: Festival) -> Bool {
  (one.now, one.critic, one.reviews) == (other.now, other.critic, other.reviews)
    and is_same_but_for_lashing(one.recording?.fling, other.recording?.fling)
    and is_same_but_for_lashing(one.unreviewed, other.unreviewed)
    and is_same_but_for_lashing(one.encore?.fling, other.encore?.fling)
    and are_alike(one.shows, other.shows)
    and one.crowd.landings == other.crowd.landings
}

// A click's press, slip and lift each leave the flings as they were, and so keep the two in step.
pub proof fn click_keeps_step(quiet: Festival, before: Festival, clicked: Festival) {
  require are_in_step(quiet, before) and has_same_flings(before, clicked)
  require clicked.encore == before.encore
  claim are_in_step(quiet, clicked)
}

// Between pulls, which flings are reviewed, when, and at what pace doesn't depend on where he is,
// or on whether a click is holding him. The page doesn't call this, which is here to compare two of
// its ticks.
pub fn tick_both(edit one: Festival, edit other: Festival) {
  proved require are_in_step(one, other) and not one.is_winding_up and not other.is_winding_up
  claim are_in_step(one, other)

  one.tick()
  other.tick()
  proof record_alike(old one, one, old other, other)
  proof review_alike(old one, one, old other, other)
  proof finish_alike(old one.shows, old other.shows, old one.now)
  proof draw_alike(
    old one.crowd.landings,
    unfinished_shows(old one),
    unfinished_shows(old other),
    old one.now,
  )
  proof keep_alike(old one, one, old other, other)
}

proof fn finish_alike(a: [Show], b: [Show], now: Int) {
  require are_alike(a, b)
  claim are_alike(a.filter(show => not show.is_over(now)), b.filter(show => not show.is_over(now)))

  if a.size > 0 { finish_alike(a[..a.size - 1], b[..b.size - 1], now) }
}

// The crowd sets the pace, so it has to grow alike too.
proof fn draw_alike(landings: [Int], a: [Show], b: [Show], now: Int) {
  require are_alike(a, b)
  claim after_the_news(landings, a, now) == after_the_news(landings, b, now)

  if a.size > 0 { draw_alike(landings, a[..a.size - 1], b[..b.size - 1], now) }
}

proof fn record_alike(a: Festival, next_a: Festival, b: Festival, next_b: Festival) {
  require are_in_step(a, b) and not next_a.is_winding_up and not next_b.is_winding_up
  require records_his_pose(a, next_a) and records_his_pose(b, next_b)
  claim is_same_but_for_lashing(next_a.recording?.fling, next_b.recording?.fling)
  claim is_same_but_for_lashing(with_critic(a, next_a), with_critic(b, next_b))
}

proof fn review_alike(a: Festival, next_a: Festival, b: Festival, next_b: Festival) {
  require are_in_step(a, b) and moves_the_critic(a, next_a) and moves_the_critic(b, next_b)
  require (next_a.recording is none) == (next_b.recording is none)
  require (with_critic(a, next_a) is none) == (with_critic(b, next_b) is none)
  require next_a.now == next_b.now
  claim next_a.critic == next_b.critic
  claim begins_an_encore(a, next_a) == begins_an_encore(b, next_b)
  claim (next_a.reviews == a.reviews) == (next_b.reviews == b.reviews)
}

proof fn keep_alike(a: Festival, next_a: Festival, b: Festival, next_b: Festival) {
  require are_alike(unfinished_shows(a), unfinished_shows(b))
    and keeps_the_shows(a, next_a)
    and keeps_the_shows(b, next_b)
  require a.now == b.now and next_a.now == next_b.now
  require (next_a.reviews == a.reviews) == (next_b.reviews == b.reviews)
  require is_same_but_for_lashing(with_critic(a, next_a), with_critic(b, next_b))
  require begins_an_encore(a, next_a) == begins_an_encore(b, next_b)
  require is_same_but_for_lashing(a.encore?.fling, b.encore?.fling)
  require next_a.crowd.landings == next_b.crowd.landings and a.reviews == b.reviews
  require next_a.reviews == a.reviews or sets_the_pace(next_a) and sets_the_pace(next_b)
  claim are_alike(next_a.shows, next_b.shows)
}
