// Compares two festivals that differ only by clicks.
part of festival

// A click can change how he lashes, and nothing else about a fling.
spec fn is_same_but_for_lashing(one: Fling?, other: Fling?) -> Bool {
  match (one, other) {
    (some(a), some(b)) => (a.grip, a.windup, a.poses.size) == (b.grip, b.windup, b.poses.size)
      and every tick, pose in a.poses { tick >= a.windup or b.poses[tick] == pose }
    (none, none) => true
    else => false
  }
}

spec fn are_all_among(shows: [Show], others: [Show]) -> Bool {
  every show in shows {
    any other in others {
      other.start == show.start and is_same_but_for_lashing(show.rumor.fling, other.rumor.fling)
    }
  }
}

// Both have the same flings at the same stages. He may be held in one and free in the other.
spec fn are_in_step(one: Festival, other: Festival) -> Bool {
  (one.now, one.critic, one.reviews) == (other.now, other.critic, other.reviews)
    and is_same_but_for_lashing(one.recording?.fling, other.recording?.fling)
    and is_same_but_for_lashing(one.unreviewed, other.unreviewed)
    and is_same_but_for_lashing(one.encore?.fling, other.encore?.fling)
    and are_all_among(one.shows, other.shows)
    and are_all_among(other.shows, one.shows)
}

// A click's press, slip and lift each leave the flings as they were, and so keep the two in step.
pub proof fn click_keeps_step(quiet: Festival, before: Festival, clicked: Festival) {
  require are_in_step(quiet, before) and has_same_flings(before, clicked)
  require clicked.encore == before.encore
  claim are_in_step(quiet, clicked)
}

// Between pulls, which flings are reviewed and when doesn't depend on where he is, or on whether a
// click is holding him. The page doesn't call this, which is here to compare two of its ticks.
pub fn tick_both(edit one: Festival, edit other: Festival) {
  proved require are_in_step(one, other) and not one.is_winding_up and not other.is_winding_up
  claim are_in_step(one, other)

  one.tick()
  other.tick()
  proof record_alike(old one, one, old other, other)
  proof review_alike(old one, one, old other, other)
  proof keep_alike(old one, one, old other, other)

  // Neither has a show that the other lacks, so this is needed both ways round.
  proof keep_alike(old other, other, old one, one)
}

proof fn record_alike(a: Festival, next_a: Festival, b: Festival, next_b: Festival) {
  require are_in_step(a, b) and not next_a.is_winding_up and not next_b.is_winding_up
  require records_his_pose(a, next_a) and records_his_pose(b, next_b)
  claim is_same_but_for_lashing(next_a.recording?.fling, next_b.recording?.fling)
  claim is_same_but_for_lashing(with_critic(a, next_a), with_critic(b, next_b))
}

proof fn review_alike(a: Festival, next_a: Festival, b: Festival, next_b: Festival) {
  require are_in_step(a, b) and moves_the_critic(a, next_a) and moves_the_critic(b, next_b)
  require (next_a.recording is none) == (next_b.recording is none)
  require (with_critic(a, next_a) is none) == (with_critic(b, next_b) is none)
  require next_a.now == next_b.now
  claim next_a.critic == next_b.critic
  claim begins_an_encore(a, next_a) == begins_an_encore(b, next_b)
  claim (next_a.reviews == a.reviews) == (next_b.reviews == b.reviews)
}

proof fn keep_alike(a: Festival, next_a: Festival, b: Festival, next_b: Festival) {
  require are_all_among(a.shows, b.shows)
    and keeps_the_shows(a, next_a)
    and keeps_the_shows(b, next_b)
  require a.now == b.now and next_a.now == next_b.now
  require (next_a.reviews == a.reviews) == (next_b.reviews == b.reviews)
  require is_same_but_for_lashing(with_critic(a, next_a), with_critic(b, next_b))
  require begins_an_encore(a, next_a) == begins_an_encore(b, next_b)
  require is_same_but_for_lashing(a.encore?.fling, b.encore?.fling)
  claim are_all_among(next_a.shows, next_b.shows)
}
