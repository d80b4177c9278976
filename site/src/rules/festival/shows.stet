// How a fling or an encore becomes a show, and how long that lasts.
part of festival

// A click isn't news. If it brought the critic down early, that might catch a different fling.
fn Festival.is_critic_wanted(self) -> Bool {
  (@unreviewed is not none or @recording is not none) and @show_of(0) is none
}

// A fling that's waiting goes before an encore.
fn Festival.announce_next_show(edit self) {
  claim adds_at_most_one_show(old @shows, old self, self)

  if @unreviewed is none { @begin_encore() } else { @review() }
  if @opened_at is none and not @shows.is_empty() { @opened_at = @now }
}

fn Festival.review(edit self) {
  claim if @reviews != old @reviews { tells_the_first_new_tale(self) and sets_the_pace(self) }

  if @critic.duty != :watching { return }

  fling = @unreviewed.take() else return
  @critic = Critic { duty: :judging }
  manner = manner_of(fling)
  tale = @book.next_tale(manner, @tales_on_their_way(), @latest_tales.get(manner))
  @latest_tales[manner] = tale
  start = @now + prelude_ticks
  haste = if @crowd.is_sold_out(@now) { haste_behind(@shows, start) } else { 0 }
  @shows.push(Show(:premiere(@reviews), tale, fling, @stage, start, haste: haste))

  @reviews += 1
  @last_award = @now
  @cues.push(:star_awarded)
}

// There's no judging, so the critic goes straight to the bunting, or stays there.
fn Festival.begin_encore(edit self) {
  is_free = (@critic.duty is :watching | :on_bunting) and @show_of(0) is none
  if not is_free or @recording is not none { return }

  cutting = @encore.take() else return
  @critic = Critic { duty: if @critic.duty == :watching { :flying_up } else { :warming_up } }
  @shows.push(Show(:encore, cutting.tale, cutting.fling, @stage, @now + flight_ticks))
}

fn Festival.cue_the_shows(edit self) {
  for show in @shows {
    for rank in 0..cast_size {
      if @now == show.turn_start(rank) { @cues.push(:turn_began(rank)) }
    }

    if @now == show.climax() { @cues.push(:twanged) }
  }
}

fn Festival.make_room(edit self) {
  @room = @room.relaxed()
  for show in @shows { @room = @room.max(show.room_needed(@now)) }
}

fn Festival.drop_finished_shows(edit self) {
  now = @now
  @shows.retain(show => now < show.turn_end(last_rank))
}

// The rest of this file is what the claims about that mean.

spec fn is_ahead(first: Show, next: Show) -> Bool {
  first.free_at(0) <= next.turn_due(0) and first.free_at(last_rank) <= next.turn_due(last_rank)
}

// The critic lands just as its turn begins, and stays until that's over.
spec fn is_in_time(critic: Critic, show: Show, now: Int) -> Bool {
  if show.start + show.turn_length() <= now { return true }
  match critic.duty {
    :judging | :flying_up | :warming_up => show.start == now + critic.ticks_to_landing()
    :on_bunting => show.start <= now
    :flying_down | :watching => false
  }
}

spec fn begins_an_encore(before: Festival, after: Festival) -> Bool {
  before.encore is not none and after.encore is none
}

// A show stays as it is until the last crow has finished.
spec fn keeps_the_shows(before: Festival, after: Festival) -> Bool {
  adds_at_most_one_show(unfinished_shows(before), before, after)
}

// A critic that's watching takes a fling at once. That or an encore adds one show, all of which is
// still to come.
spec fn adds_at_most_one_show(unfinished: [Show], before: Festival, after: Festival) -> Bool {
  if after.reviews == before.reviews and not begins_an_encore(before, after) {
    return identical(after.shows, unfinished)
      and (after.unreviewed is none or after.critic.duty != :watching)
      and after.encore == before.encore
  }

  newest = after.shows.last() else return false
  if not identical(after.shows, unfinished + [newest]) { return false }
  if after.unreviewed is not none { return false }
  if newest.billing == :encore {
    before.encore == Cutting { tale: newest.tale, fling: newest.rumor.fling }
      and after.encore is none
      and newest.start == after.now + flight_ticks
      and after.reviews == before.reviews
  } else {
    newest.start == after.now + prelude_ticks
      and newest.billing == :premiere(before.reviews)
      and after.reviews == before.reviews + 1
      and after.encore == before.encore
  }
}

spec fn unfinished_shows(festival: Festival) -> [Show] {
  festival.shows.filter(show => not show.is_over(festival.now))
}

// The newest show is hot gossip just if all 100 guests have landed.
spec fn sets_the_pace(festival: Festival) -> Bool {
  newest = festival.shows.last() else return false
  ahead = festival.shows[..festival.shows.size - 1]
  if festival.crowd.landings.count(landing => landing <= festival.now) == 100 {
    is_all_the_haste_there_is_room_for(ahead, newest.start, newest.haste)
  } else {
    newest.is_leisurely()
  }
}

// Only a fling brings the critic down, and never during its own turn. An encore begins as soon as
// the critic is free and no fling is being made or is waiting, and no sooner.
spec fn moves_the_critic(before: Festival, after: Festival) -> Bool {
  is_waiting = with_critic(before, after) is not none
  has_fling = is_waiting or after.recording is not none
  moved = before.critic.ticked(has_fling and is_between_turns(before.shows, before.now))
  is_free = (moved.duty is :watching | :on_bunting) and is_between_turns(before.shows, after.now)
  is_encore_due = before.encore is not none and is_free and not has_fling
  if begins_an_encore(before, after) != is_encore_due { return false }

  if moved.duty == :watching and is_waiting {
    after.critic == Critic { duty: :judging } and after.reviews != before.reviews
  } else if is_encore_due {
    after.critic == Critic { duty: if moved.duty == :watching { :flying_up } else { :warming_up } }
      and after.reviews == before.reviews
  } else {
    after.critic == moved and after.reviews == before.reviews
  }
}

spec fn is_between_turns(shows: [Show], now: Int) -> Bool {
  every show in shows { not show.is_turn_of(0, now) }
}
