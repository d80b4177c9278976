// Everything in the field, and how each part sets off the others.
import ./bunting { Bunting, Pluck }
import ./critic { Critic, flight_ticks, prelude_ticks }
import ./crowd { Crowd, with_guests }
import ./cue { Cue }
import ./fling { Fling, Recording, adds_to_lashing, adds_to_pull, pose_of }
import ./manner { Manner, manner_of }
import ./mosaic { parted_joints }
import ./perch { Perch, perch_knots }
import ./plane { Point }
import ./rumor { Rumor, cast_size }
import ./scarecrow { Scarecrow }
import ./scrapbook { Cutting, Scrapbook }
import ./show { Performance, Show, haste_behind, is_all_the_haste_there_is_room_for, last_rank }
import ./skeleton { Grip }
import ./stage { Room, Stage }
import ./staging { Staging }
import ./ticks { second }
import ./verdicts { Tale }

part proofs/clicks

// This is about twice a crow's own height.
const twang_height = 200.0

pub const ceremony_ticks = 9 * second

pub type Festival {
  pub readonly now: Int = 0,
  pub readonly stage: Stage = Stage.fitting(1280.0, 740.0),
  pub readonly scarecrow: Scarecrow = Scarecrow(),
  pub readonly bunting: Bunting = Bunting(),
  pub readonly room: Room = Room {},
  pub readonly perches: [Perch; cast_size] = [Perch {}; cast_size],
  pub readonly critic: Critic = Critic {},
  pub readonly crowd: Crowd = Crowd(),

  // How many flings have had their star, and the tick at which the last one did.
  pub readonly reviews: Int = 0,
  pub readonly last_award: Int = 0,

  // The tick at which the first show was announced, which may have been an encore.
  pub readonly opened_at: Int? = none,

  // Several rumors can be on their way along the bunting at once. The oldest is first.
  pub readonly shows: List<Show> = [],

  pub readonly book: Scrapbook = Scrapbook(),
  latest_tales: Map<Manner, Tale> = Map(),

  // When the finale ends of the rumor that filled the book, if that was told here.
  ceremony_start: Int? = none,

  // A fling is recorded, and then waits for the critic, who only remembers the latest.
  recording: Recording? = none,
  unreviewed: Fling? = none,

  // This waits until the critic has no fling to see to.
  pub readonly encore: Cutting? = none,

  // This is false while he's only being held still.
  pub readonly is_winding_up: Bool = false,

  // Each crow hangs on until its tick here, unless the bunting is plucked.
  clinging_until: [Int; cast_size] = [0; cast_size],

  cues: List<Cue> = [],
}
  // No crow is ever given two turns at once.
  claim every one in @shows {
    every other in @shows {
      identical(one, other) or is_ahead(one, other) or is_ahead(other, one)
    }
  }
  claim every show in @shows { is_in_time(@critic, show, @now) }
  claim not @critic.is_overdue()
  claim if @is_winding_up {
    @recording is some(recording) and recording.fling.lashing() == 0
  }
  claim if @is_winding_up { @scarecrow.hold is not none }
  // A show's poses depend on its fling and tale alone, so an encore has just those of its premiere.
  claim every show in @shows { show.rumor == Rumor(show.rumor.fling, show.tale.manner) }
  // An encore is for savoring.
  claim every show in @shows { show.billing != :encore or show.is_leisurely() }
  // An encore that's waiting is of a cutting that's in the book.
  claim if @encore is some(cutting) { @book.fling_of(cutting.tale) == cutting.fling }
  // There's a ceremony only while the book is full.
  claim @ceremony_start is none or @book.is_full()
  // Only a new pull or the clock can do anything to a fling.
  claim every pub method except [grab, tick] { has_same_flings(old self, self) }
  claim every pub method except [restock, tick] { identical(@book, old @book) }

pub fn Festival.new() -> Festival { Festival {} }

pub fn Festival.move_to(edit self, stage: Stage) {
  @stage = stage
  for edit show in @shows { show.staging = Staging.fitting(show.rumor, stage) }
  @room = Room {}
  @make_room()
}

// Takes the book as it's been saved, by this tab or another.
pub fn Festival.restock(edit self, take book: Scrapbook) {
  claim identical(@book, book)

  if @encore is some(cutting) and book.fling_of(cutting.tale) != cutting.fling { @encore = none }
  if not book.is_full() { @ceremony_start = none }
  @book = book
}

// This takes the place of any encore that's waiting.
pub fn Festival.ask_for_encore(edit self, tale: Tale) {
  claim if @book.has(tale) { @encore?.tale == tale }
  claim identical(self, Festival { ..old self, encore: @encore })

  if @book.fling_of(tale) is some(fling) { @encore = Cutting { tale, fling } }
}

// Stops this part of him where it is, which neither begins a fling nor ends one.
pub fn Festival.hold_still(edit self, grip: Grip) { @scarecrow.grab(grip) }

// Begins a fling. If he's still lashing from the last, that one ends here.
pub fn Festival.grab(edit self, grip: Grip) {
  claim begins_a_fling(old self, self) and @scarecrow.hold?.grip == grip

  @finish_recording()
  @scarecrow.grab(grip)
  @recording = Recording(grip)
  @is_winding_up = true
}

pub fn Festival.pull_to(edit self, pull: Point) { @scarecrow.pull_to(pull) }

pub fn Festival.let_go(edit self) {
  claim @scarecrow.hold is none and not @is_winding_up

  if @scarecrow.hold is some(hold) { @cues.push(:flung(min(1.0, hold.pull.length() / 600.0))) }
  @scarecrow.let_go()
  @is_winding_up = false
}

pub fn Festival.hold_bunting(edit self, pluck: Pluck) { @bunting.hold(pluck) }

pub fn Festival.release_bunting(edit self) {
  if @bunting.pluck is some(pluck) { @cues.push(:plucked(min(1.0, pluck.dip.abs() / 200.0))) }
  @bunting.let_go()
  @clinging_until.fill(0)
}

// Only the critic ever leaves its perch.
pub fn Festival.is_away(self, rank: Int) -> Bool {
  claim every show in @shows { not (result and show.is_turn_of(rank, @now)) }

  rank == 0 and @critic.duty is not :warming_up | :on_bunting
}

// The show that this crow is performing in, if it is.
pub fn Festival.show_of(self, rank: Int) -> read Show? {
  claim if result is some(show) {
    show.is_turn_of(rank, @now) and any listed in @shows { identical(listed, show) }
  }

  // No show hides another's turn.
  claim every show in @shows {
    if show.is_turn_of(rank, @now) { result is some(found) and identical(found, show) }
  }

  @shows.first_where(show => show.turn_start(rank) <= @now < show.turn_end(rank))
}

pub fn Festival.performance(self, rank: Int) -> Performance? {
  (try @show_of(rank)).performance(rank, @now)
}

pub fn Festival.suggestion(self) -> Manner? { @book.suggestion(@tales_on_their_way()) }

// How long the ceremony has been going on, if it is.
pub fn Festival.ceremony_age(self) -> Int? {
  age = @now - (try @ceremony_start)
  if 0 <= age < ceremony_ticks { age } else { none }
}

// What has happened since this was last called.
pub fn Festival.take_cues(edit self) -> List<Cue> { replace(edit @cues, []) }

pub fn Festival.tick(edit self) {
  claim @now == old @now + 1 and @is_winding_up == old @is_winding_up
  claim moves_the_flings_on(old self, self)
  claim pastes_the_punch_lines(old @shows, old @now, old @book, @book)
  claim if @reviews != old @reviews { tells_the_first_new_tale(self) and sets_the_pace(self) }
  claim @crowd.landings == after_the_news(old @crowd.landings, unfinished_shows(old self), old @now)
  claim (@scarecrow.hold is none) == (old @scarecrow.hold is none)
  claim if @scarecrow.hold is none {
    @scarecrow.wobble_left == max(0, old @scarecrow.wobble_left - 1)
  }

  @wobble()
  @record()
  @cue_the_shows()
  @cling_for_finales()
  @stamp_and_twang()
  @drop_finished_shows()
  @spread_news()
  @start_chorus()
  has_new_cutting = @paste_cuttings()
  @start_ceremony(has_new_cutting)
  @shake_bunting()
  @critic.tick(@is_critic_wanted())

  // The claims speak of the shows before the tick, and what follows sees only the unfinished ones.
  // These two steps tie them together, since a show that's over is nobody's turn.
  prove identical(@shows, unfinished_shows(old self))
  @now += 1
  prove is_between_turns(@shows, @now) == is_between_turns(old @shows, @now)
  @announce_next_show()
  @make_room()

  // The prover is steadier if it takes `moves_the_flings_on` a part at a time.
  prove records_his_pose(old self, self)
  prove moves_the_critic(old self, self)
}

// Tiles clack when the gaps between them close.
fn Festival.wobble(edit self) {
  were_parted = parted_joints(@scarecrow)
  @scarecrow.tick()
  still_parted = parted_joints(@scarecrow)
  for joint in were_parted {
    if not still_parted.has(joint) { @cues.push(:clacked(joint)) }
  }
}

fn Festival.record(edit self) {
  edit recording = @recording else return
  pose = pose_of(@scarecrow)
  if @is_winding_up { recording.add_held(pose) } else { recording.add_lashing(pose) }
  if recording.is_complete() { @finish_recording() }
}

fn Festival.finish_recording(edit self) {
  @is_winding_up = false
  recording = @recording.take() else return
  if recording.finish() is some(fling) { @unreviewed = fling }
}

// A click isn't news. If it brought the critic down early, that might catch a different fling.
fn Festival.is_critic_wanted(self) -> Bool {
  (@unreviewed is not none or @recording is not none) and @show_of(0) is none
}

// A fling that's waiting goes before an encore.
fn Festival.announce_next_show(edit self) {
  claim adds_at_most_one_show(old @shows, old self, self)

  if @unreviewed is none { @begin_encore() } else { @review() }
  if @opened_at is none and not @shows.is_empty() { @opened_at = @now }
}

fn Festival.review(edit self) {
  claim if @reviews != old @reviews { tells_the_first_new_tale(self) and sets_the_pace(self) }

  if @critic.duty != :watching { return }

  fling = @unreviewed.take() else return
  @critic = Critic { duty: :judging }
  manner = manner_of(fling)
  tale = @book.next_tale(manner, @tales_on_their_way(), @latest_tales.get(manner))
  @latest_tales[manner] = tale
  start = @now + prelude_ticks
  haste = if @crowd.is_sold_out(@now) { haste_behind(@shows, start) } else { 0 }
  @shows.push(Show(:premiere(@reviews), tale, fling, @stage, start, haste: haste))

  @reviews += 1
  @last_award = @now
  @cues.push(:star_awarded)
}

// There's no judging, so the critic goes straight to the bunting, or stays there.
fn Festival.begin_encore(edit self) {
  is_free = (@critic.duty is :watching | :on_bunting) and @show_of(0) is none
  if not is_free or @recording is not none { return }

  cutting = @encore.take() else return
  @critic = Critic { duty: if @critic.duty == :watching { :flying_up } else { :warming_up } }
  @shows.push(Show(:encore, cutting.tale, cutting.fling, @stage, @now + flight_ticks))
}

fn Festival.tales_on_their_way(self) -> List<Tale> {
  claim every tale: Tale {
    result.has(tale) == any show in @shows { is_bringing(show, tale, @now) }
  }

  @shows
    .filter(show => show.billing != :encore and @now <= show.punch_line())
    .map(show => show.tale)
}

// Returns whether the book has a new one.
fn Festival.paste_cuttings(edit self) -> Bool {
  claim pastes_the_punch_lines(@shows, @now, old @book, @book)

  var has_new_cutting = false
  for done, show in @shows {
    invariant pastes_the_punch_lines(@shows[..done], @now, old @book, @book)

    if show.billing == :encore or @now != show.punch_line() { continue }
    if @book.paste(Cutting { tale: show.tale, fling: show.rumor.fling }) {
      @cues.push(:pasted(show.tale))
      has_new_cutting = true
    }
  }

  has_new_cutting
}

// The ceremony waits until the last crow has finished the rumor that filled the book.
fn Festival.start_ceremony(edit self, has_new_cutting: Bool) {
  if has_new_cutting and @book.is_full() {
    finale = @show_of(last_rank) else panic("a cutting is pasted in during the last crow's turn")
    @ceremony_start = finale.turn_end(last_rank)
  }

  if @ceremony_start == @now { @cues.push(:ceremony_began) }
}

fn Festival.cue_the_shows(edit self) {
  for show in @shows {
    for rank in 0..cast_size {
      if @now == show.turn_start(rank) { @cues.push(:turn_began(rank)) }
    }

    if @now == show.climax() { @cues.push(:twanged) }
  }
}

// The last crow rides out its own flailing. The rest wait for the twang, which would miss them if
// they had already been shaken off.
fn Festival.cling_for_finales(edit self) {
  for show in @shows {
    if @now != show.punch_line() { continue }
    @clinging_until.fill(show.climax())
    @clinging_until[last_rank] = show.turn_end(last_rank)
  }
}

fn Festival.stamp_and_twang(edit self) {
  for show in @shows {
    for rank, knot in perch_knots { @bunting.weigh_down(knot, stamping(show, rank, @now)) }
    if @now == show.climax() { twang(edit @bunting, edit @perches, show) }
  }
}

fn Festival.drop_finished_shows(edit self) {
  now = @now
  @shows.retain(show => now < show.turn_end(last_rank))
}

fn Festival.make_room(edit self) {
  @room = @room.relaxed()
  for show in @shows { @room = @room.max(show.room_needed(@now)) }
}

// Every new impression draws more critics, and the worse his reputation, the more it draws.
fn Festival.spread_news(edit self) {
  claim @crowd.landings == after_the_news(old @crowd.landings, @shows, @now)

  for done, show in @shows {
    invariant @crowd.landings == after_the_news(old @crowd.landings, @shows[..done], @now)

    for rank in 0..cast_size {
      if show.billing is :premiere(number) and @now == show.turn_start(rank) {
        @crowd.invite(1 + rank + 3 * number, @now)
      }
    }
  }
}

// The crowd joins in a second after the twang, even at an encore.
fn Festival.start_chorus(edit self) {
  for show in @shows {
    if @now == show.climax() { @crowd.chorus = Show { ..show, start: @now + second } }
  }
}

// How far a crow's flailing pushes the bunting down. It only amounts to much near the end.
fn stamping(show: Show, rank: Int, now: Int) -> F64 {
  performance = show.performance(rank, now) else return 0.0
  effort = min(performance.pose.at(show.rumor.fling.grip).reach(), 1500)

  // In a boing the last crow treads lightly, or it would sink by as much as it outreached the
  // fifth.
  is_heavy = rank == last_rank and show.rumor.manner != :boing
  F64(effort) * performance.strength * (if is_heavy { 0.05 } else { 0.006 })
}

fn twang(edit string: Bunting, edit perches: [Perch; cast_size], show: Show) {
  string.strike(perch_knots[last_rank], -1300.0 - F64(min(show.rumor.fling.reach(), 700)))

  // The string can't be relied on for these two, since a stamp may cancel its twang.
  for rank in last_rank - 2..last_rank { perches[rank].throw_to(twang_height) }
}

fn Festival.shake_bunting(edit self) {
  @bunting.tick()
  for rank, knot in perch_knots {
    is_clinging = @now < @clinging_until[rank]
    @perches[rank].ride(@bunting.dips[knot], @bunting.speeds[knot], is_clinging)
    if @perches[rank].toss?.age == 1 and not @is_away(rank) { @cues.push(:tossed(rank)) }
  }
}

// The rest of this file is what the claims above mean.

// There's a new recording of the part that's held. If that cut one short, it goes to the critic.
pub spec fn begins_a_fling(before: Festival, after: Festival) -> Bool {
  hold = after.scarecrow.hold else return false
  waiting = match before.recording?.fling {
    some(cut_short) if cut_short.is_worth_copying() => some(cut_short)
    else => before.unreviewed
  }

  after.is_winding_up
    and after.recording?.fling == Fling { grip: hold.grip }
    and after.unreviewed == waiting
    and identical(after.shows, before.shows)
    and after.now == before.now
}

spec fn is_ahead(first: Show, next: Show) -> Bool {
  first.free_at(0) <= next.turn_due(0) and first.free_at(last_rank) <= next.turn_due(last_rank)
}

// The critic lands just as its turn begins, and stays until that's over.
spec fn is_in_time(critic: Critic, show: Show, now: Int) -> Bool {
  if show.start + show.turn_length() <= now { return true }
  match critic.duty {
    :judging | :flying_up | :warming_up => show.start == now + critic.ticks_to_landing()
    :on_bunting => show.start <= now
    :flying_down | :watching => false
  }
}

// Every fling has got just as far in both, from its recording to the crowd that it draws.
pub spec fn has_same_flings(one: Festival, other: Festival) -> Bool {
  one.recording == other.recording
    and one.unreviewed == other.unreviewed
    and (one.now, one.critic, one.reviews) == (other.now, other.critic, other.reviews)
    and one.crowd.landings == other.crowd.landings
    and one.shows.size == other.shows.size
    and every index, show in one.shows {
      identical(other.shows[index], Show { ..show, staging: other.shows[index].staging })
    }
}

pub spec fn moves_the_flings_on(before: Festival, after: Festival) -> Bool {
  records_his_pose(before, after)
    and moves_the_critic(before, after)
    and keeps_the_shows(before, after)
}

// What a tick records is the pose that it leaves him in. After a second and a half of lashing, that
// very recording goes to the critic. Nothing else displaces a fling that's waiting.
spec fn records_his_pose(before: Festival, after: Festival) -> Bool {
  (pose, handed_in) = (pose_of(after.scarecrow), with_critic(before, after))
  so_far =
    before.recording?.fling else return after.recording is none and handed_in == before.unreviewed

  if after.is_winding_up or so_far.lashing() + 1 < 3 * second / 2 {
    longer = after.recording?.fling else return false
    if handed_in != before.unreviewed { return false }
    if after.is_winding_up {
      adds_to_pull(so_far, pose, longer)
    } else {
      adds_to_lashing(so_far, pose, longer)
    }
  } else if so_far.is_worth_copying() {
    after.recording is none and handed_in is some(whole) and adds_to_lashing(so_far, pose, whole)
  } else {
    after.recording is none and handed_in == before.unreviewed
  }
}

// The fling that a tick made a show of, or else the one that it left waiting.
spec fn with_critic(before: Festival, after: Festival) -> Fling? {
  if after.reviews == before.reviews { after.unreviewed } else { after.shows.last()?.rumor.fling }
}

spec fn begins_an_encore(before: Festival, after: Festival) -> Bool {
  before.encore is not none and after.encore is none
}

// A show stays as it is until the last crow has finished.
spec fn keeps_the_shows(before: Festival, after: Festival) -> Bool {
  adds_at_most_one_show(unfinished_shows(before), before, after)
}

// A critic that's watching takes a fling at once. That or an encore adds one show, all of which is
// still to come.
spec fn adds_at_most_one_show(unfinished: [Show], before: Festival, after: Festival) -> Bool {
  if after.reviews == before.reviews and not begins_an_encore(before, after) {
    return identical(after.shows, unfinished)
      and (after.unreviewed is none or after.critic.duty != :watching)
      and after.encore == before.encore
  }

  newest = after.shows.last() else return false
  if not identical(after.shows, unfinished + [newest]) { return false }
  if after.unreviewed is not none { return false }
  if newest.billing == :encore {
    before.encore == Cutting { tale: newest.tale, fling: newest.rumor.fling }
      and after.encore is none
      and newest.start == after.now + flight_ticks
      and after.reviews == before.reviews
  } else {
    newest.start == after.now + prelude_ticks
      and newest.billing == :premiere(before.reviews)
      and after.reviews == before.reviews + 1
      and after.encore == before.encore
  }
}

spec fn unfinished_shows(festival: Festival) -> [Show] {
  festival.shows.filter(show => not show.is_over(festival.now))
}

// The newest show is hot gossip just if all 100 guests have landed.
spec fn sets_the_pace(festival: Festival) -> Bool {
  newest = festival.shows.last() else return false
  ahead = festival.shows[..festival.shows.size - 1]
  if festival.crowd.landings.count(landing => landing <= festival.now) == 100 {
    is_all_the_haste_there_is_room_for(ahead, newest.start, newest.haste)
  } else {
    newest.is_leisurely()
  }
}

// Guests are invited as each crow begins a premiere, and at no other time.
spec fn after_the_news(landings: [Int], shows: [Show], now: Int) -> [Int] {
  newest = shows.last() else return landings
  earlier = after_the_news(landings, shows[..shows.size - 1], now)
  with_guests(earlier, guests_drawn(newest, now), now)
}

spec fn guests_drawn(show: Show, now: Int) -> Int {
  :premiere(number) = show.billing else return 0
  range_list(0, cast_size)
    .sum(rank => if now == show.turn_due(rank) { 1 + rank + 3 * number } else { 0 })
}

// Only a fling brings the critic down, and never during its own turn. An encore begins as soon as
// the critic is free and no fling is being made or is waiting, and no sooner.
spec fn moves_the_critic(before: Festival, after: Festival) -> Bool {
  is_waiting = with_critic(before, after) is not none
  has_fling = is_waiting or after.recording is not none
  moved = before.critic.ticked(has_fling and is_between_turns(before.shows, before.now))
  is_free = (moved.duty is :watching | :on_bunting) and is_between_turns(before.shows, after.now)
  is_encore_due = before.encore is not none and is_free and not has_fling
  if begins_an_encore(before, after) != is_encore_due { return false }

  if moved.duty == :watching and is_waiting {
    after.critic == Critic { duty: :judging } and after.reviews != before.reviews
  } else if is_encore_due {
    after.critic == Critic { duty: if moved.duty == :watching { :flying_up } else { :warming_up } }
      and after.reviews == before.reviews
  } else {
    after.critic == moved and after.reviews == before.reviews
  }
}

spec fn is_between_turns(shows: [Show], now: Int) -> Bool {
  every show in shows { not show.is_turn_of(0, now) }
}

// No cutting is changed or lost. An empty place is filled just when the last crow says its punch
// line, and with the fling that it's performing.
spec fn pastes_the_punch_lines(
  shows: [Show],
  now: Int,
  before: Scrapbook,
  after: Scrapbook,
) -> Bool {
  every tale: Tale {
    if before.has(tale) {
      after.fling_of(tale) == before.fling_of(tale)
    } else if after.fling_of(tale) is some(fling) {
      any show in shows { earns(show, tale, now) and show.rumor.fling == fling }
    } else {
      every show in shows { not earns(show, tale, now) }
    }
  }
}

spec fn earns(show: Show, tale: Tale, now: Int) -> Bool {
  show.billing != :encore and show.tale == tale and now == show.turn_due(5)
}

// The newest show has a tale of its own manner. That's the first which is neither in the book nor
// on its way, if there is one. An encore doesn't count as on its way.
spec fn tells_the_first_new_tale(festival: Festival) -> Bool {
  newest = festival.shows.last() else return false
  newest.tale.manner == manner_of(newest.rumor.fling) and every tale: Tale {
    if tale.manner == newest.tale.manner and is_new(tale, festival) {
      is_new(newest.tale, festival) and newest.tale.place <= tale.place
    }
  }
}

spec fn is_new(tale: Tale, festival: Festival) -> Bool {
  not festival.book.has(tale) and every index, show in festival.shows {
    index == festival.shows.size - 1 or not is_bringing(show, tale, festival.now)
  }
}

spec fn is_bringing(show: Show, tale: Tale, now: Int) -> Bool {
  show.billing != :encore and show.tale == tale and now <= show.turn_due(5)
}
