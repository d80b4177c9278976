// Everything in the field, and how each part sets off the others. The steps of a tick are in
// festival/, by subject, each with the spec functions that its claims use.
import ./bunting { Bunting, Pluck }
import ./critic { Critic, flight_ticks, prelude_ticks }
import ./crowd { Crowd, with_guests }
import ./cue { Cue }
import ./fling { Fling, Recording, adds_to_lashing, adds_to_pull, pose_of }
import ./manner { Manner, manner_of }
import ./mosaic { parted_joints }
import ./perch { Perch, perch_knots }
import ./plane { Point }
import ./rumor { Rumor, cast_size }
import ./scarecrow { Scarecrow }
import ./scrapbook { Cutting, Scrapbook }
import ./show { Performance, Show, haste_behind, is_all_the_haste_there_is_room_for, last_rank }
import ./skeleton { Grip }
import ./stage { Room, Stage }
import ./staging { Staging }
import ./ticks { second }
import ./verdicts { Tale }

part festival/flings, festival/shows, festival/twangs, festival/news, festival/cuttings
part proofs/clicks

pub const ceremony_ticks = 9 * second

// What a crow is performing just now, and the show that it's from.
pub data Act { show: read Show, performance: Performance }

pub type Festival {
  pub readonly now: Int = 0,
  pub readonly stage: Stage = Stage.fitting(1280.0, 740.0),
  pub readonly scarecrow: Scarecrow = Scarecrow(),
  pub readonly bunting: Bunting = Bunting(),
  pub readonly room: Room = Room {},
  pub readonly perches: [Perch; cast_size] = [Perch {}; cast_size],
  pub readonly critic: Critic = Critic {},
  pub readonly crowd: Crowd = Crowd(),

  // How many flings have had their star, and the tick at which the last one did.
  pub readonly reviews: Int = 0,
  pub readonly last_award: Int = 0,

  // The tick at which the first show was announced, which may have been an encore.
  pub readonly opened_at: Int? = none,

  // Several rumors can be on their way along the bunting at once. The oldest is first.
  pub readonly shows: List<Show> = [],

  pub readonly book: Scrapbook = Scrapbook(),
  latest_tales: Map<Manner, Tale> = Map(),

  // When the finale ends of the rumor that filled the book, if that was told here.
  ceremony_start: Int? = none,

  // A fling is recorded, and then waits for the critic, who only remembers the latest.
  recording: Recording? = none,
  unreviewed: Fling? = none,

  // This waits until the critic has no fling to see to.
  pub readonly encore: Cutting? = none,

  // This is false while he's only being held still.
  pub readonly is_winding_up: Bool = false,

  // Each crow hangs on until its tick here, unless the bunting is plucked.
  clinging_until: [Int; cast_size] = [0; cast_size],

  cues: List<Cue> = [],
}
  // No crow is ever given two turns at once.
  claim every one in @shows {
    every other in @shows {
      identical(one, other) or is_ahead(one, other) or is_ahead(other, one)
    }
  }
  claim every show in @shows { is_in_time(@critic, show, @now) }
  claim not @critic.is_overdue()
  claim if @is_winding_up {
    @recording is some(recording) and recording.fling.lashing() == 0
  }
  claim if @is_winding_up { @scarecrow.hold is not none }
  // A show's poses depend on its fling and tale alone, so an encore has just those of its premiere.
  claim every show in @shows { show.rumor == Rumor(show.rumor.fling, show.tale.manner) }
  // An encore is for savoring.
  claim every show in @shows { show.billing != :encore or show.is_leisurely() }
  // An encore that's waiting is of a cutting that's in the book.
  claim if @encore is some(cutting) { @book.fling_of(cutting.tale) == cutting.fling }
  // There's a ceremony only while the book is full.
  claim @ceremony_start is none or @book.is_full()
  // Only a new pull or the clock can do anything to a fling.
  claim every pub method except [grab, tick] { has_same_flings(old self, self) }
  claim every pub method except [restock, tick] { identical(@book, old @book) }

pub fn Festival.new() -> Festival { Festival {} }

pub fn Festival.move_to(edit self, stage: Stage) {
  @stage = stage
  for edit show in @shows { show.staging = Staging.fitting(show.rumor, stage) }
  @room = Room {}
  @make_room()
}

// Takes the book as it's been saved, by this tab or another.
pub fn Festival.restock(edit self, take book: Scrapbook) {
  claim identical(@book, book)

  if @encore is some(cutting) and book.fling_of(cutting.tale) != cutting.fling { @encore = none }
  if not book.is_full() { @ceremony_start = none }
  @book = book
}

// This takes the place of any encore that's waiting.
pub fn Festival.ask_for_encore(edit self, tale: Tale) {
  claim if @book.has(tale) { @encore?.tale == tale }
  claim identical(self, Festival { ..old self, encore: @encore })

  if @book.fling_of(tale) is some(fling) { @encore = Cutting { tale, fling } }
}

// Stops this part of him where it is, which neither begins a fling nor ends one.
pub fn Festival.hold_still(edit self, grip: Grip) { @scarecrow.grab(grip) }

// Begins a fling. If he's still lashing from the last, that one ends here.
pub fn Festival.grab(edit self, grip: Grip) {
  claim begins_a_fling(old self, self) and @scarecrow.hold?.grip == grip

  @finish_recording()
  @scarecrow.grab(grip)
  @recording = Recording(grip)
  @is_winding_up = true
}

pub fn Festival.pull_to(edit self, pull: Point) { @scarecrow.pull_to(pull) }

pub fn Festival.let_go(edit self) {
  claim @scarecrow.hold is none and not @is_winding_up

  if @scarecrow.hold is some(hold) { @cues.push(:flung(min(1.0, hold.pull.length() / 600.0))) }
  @scarecrow.let_go()
  @is_winding_up = false
}

pub fn Festival.hold_bunting(edit self, pluck: Pluck) { @bunting.hold(pluck) }

pub fn Festival.release_bunting(edit self) {
  if @bunting.pluck is some(pluck) { @cues.push(:plucked(min(1.0, pluck.dip.abs() / 200.0))) }
  @bunting.let_go()
  @clinging_until.fill(0)
}

// Only the critic ever leaves its perch.
pub fn Festival.is_away(self, rank: Int) -> Bool {
  claim every show in @shows { not (result and show.is_turn_of(rank, @now)) }

  rank == 0 and @critic.duty is not :warming_up | :on_bunting
}

// The show that this crow is performing in, if it is.
pub fn Festival.show_of(self, rank: Int) -> read Show? {
  claim if result is some(show) {
    show.is_turn_of(rank, @now) and any listed in @shows { identical(listed, show) }
  }

  // No show hides another's turn.
  claim every show in @shows {
    if show.is_turn_of(rank, @now) { result is some(found) and identical(found, show) }
  }

  @shows.first_where(show => show.turn_start(rank) <= @now < show.turn_end(rank))
}

pub fn Festival.act_of(self, rank: Int) -> Act? {
  show = try @show_of(rank)
  Act { show, performance: try show.performance(rank, @now) }
}

pub fn Festival.suggestion(self) -> Manner? { @book.suggestion(@tales_on_their_way()) }

// How long the ceremony has been going on, if it is.
pub fn Festival.ceremony_age(self) -> Int? {
  age = @now - (try @ceremony_start)
  if 0 <= age < ceremony_ticks { age } else { none }
}

// What has happened since this was last called.
pub fn Festival.take_cues(edit self) -> List<Cue> { replace(edit @cues, []) }

pub fn Festival.tick(edit self) {
  claim @now == old @now + 1 and @is_winding_up == old @is_winding_up
  claim moves_the_flings_on(old self, self)
  claim pastes_the_punch_lines(old @shows, old @now, old @book, @book)
  claim if @reviews != old @reviews { tells_the_first_new_tale(self) and sets_the_pace(self) }
  claim @crowd.landings == after_the_news(old @crowd.landings, unfinished_shows(old self), old @now)
  claim (@scarecrow.hold is none) == (old @scarecrow.hold is none)
  claim if @scarecrow.hold is none {
    @scarecrow.wobble_left == max(0, old @scarecrow.wobble_left - 1)
  }

  @wobble()
  @record()
  @cue_the_shows()
  @cling_for_finales()
  @stamp_and_twang()
  @drop_finished_shows()
  @spread_news()
  @start_chorus()
  has_new_cutting = @paste_cuttings()
  @start_ceremony(has_new_cutting)
  @shake_bunting()
  @critic.tick(@is_critic_wanted())

  // The claims speak of the shows before the tick, and what follows sees only the unfinished ones.
  // These two steps tie them together, since a show that's over is nobody's turn.
  prove identical(@shows, unfinished_shows(old self))
  @now += 1
  prove is_between_turns(@shows, @now) == is_between_turns(old @shows, @now)
  @announce_next_show()
  @make_room()

  // The prover is steadier if it takes `moves_the_flings_on` a part at a time.
  prove records_his_pose(old self, self)
  prove moves_the_critic(old self, self)
}
