// The timetable by which one rumor travels along the bunting.
import ./critic { flight_ticks, prelude_ticks }
import ./easing { ease_in_out }
import ./fling { Fling }
import ./mimicry { is_overdone_pose }
import ./pose { Pose }
import ./rumor { Rumor, cast_size }
import ./stage { Room, Stage }
import ./staging { Staging }
import ./ticks { second }
import ./verdicts { Tale }

// Each crow starts this long after the one before, so it only ever copies what it has seen.
const leisurely_handover = 7 * second / 4
const hot_handover = second
const gain_per_crow = leisurely_handover - hot_handover

// A crow takes this long to get into its first pose, and as long again to get out of its last.
const easing_ticks = second / 5

pub const last_rank = cast_size - 1

// Premieres are numbered from 0.
pub type Billing = premiere(number: Int) | encore

// How many ticks sooner the punch line comes than it would at the leisurely pace.
const most_haste = last_rank * gain_per_crow
pub type Haste = Int where 0 <= it <= most_haste

// `start` is the tick at which the first crow begins, and no two shows have the same.
pub data Show {
  billing: Billing,
  tale: Tale,
  rumor: Rumor,
  start: Int,
  haste: Haste = 0,
  staging: Staging = Staging {},
}

// A premiere and its encores are all put together here, so they have the same poses.
pub fn Show.new(
  billing: Billing,
  tale: Tale,
  fling: Fling,
  stage: Stage,
  start: Int,
  haste: Haste = 0,
) -> Show {
  rumor = Rumor(fling, tale.manner)
  staging = Staging.fitting(rumor, stage)
  Show { billing, tale, rumor, start, haste, staging }
}

// `frame` is the pose's place in the impression, and `strength` is 1 except while easing in or out.
pub data Performance { pose: Pose, frame: Int, strength: F64 }

// Hot gossip gains all that it can, short of reaching a crow that's still busy with a show ahead.
// It has gained the most by the last crow, so if that one is free, so are the rest.
pub fn haste_behind(ahead: [Show], start: Int) -> Haste {
  proved require every show in ahead { show.free_at(0) <= start }
  claim is_all_the_haste_there_is_room_for(ahead, start, result)

  leisurely_punch_line = start + last_rank * leisurely_handover
  var haste: Haste = most_haste
  for show in ahead {
    haste = min(haste, leisurely_punch_line - show.turn_end(last_rank))
  }

  haste
}

// The last crow begins five seconds after the first, or else just as it finishes a show ahead.
pub spec fn is_all_the_haste_there_is_room_for(ahead: [Show], start: Int, haste: Int) -> Bool {
  due = start + 5 * (7 * second / 4) - haste
  (every show in ahead { show.free_at(0) <= start and show.free_at(last_rank) <= due })
    and (due == start + 5 * second or any show in ahead { show.free_at(last_rank) == due })
}

// A show gains on the leisurely pace with each crow, until it has used up its haste.
pub fn Show.turn_start(self, rank: Int) -> Int {
  @start + rank * leisurely_handover - min(rank * gain_per_crow, @haste)
}

pub fn Show.turn_end(self, rank: Int) -> Int {
  @turn_start(rank) + @rumor.fling.poses.size + 2 * easing_ticks
}

// The tick at which the last crow says its line.
pub fn Show.punch_line(self) -> Int { @turn_start(last_rank) }

// The bunting twangs when the last crow gets to the part where the scarecrow was let go.
pub fn Show.climax(self) -> Int { @turn_start(last_rank) + easing_ticks + @rumor.fling.windup }

// Room is made while the critic is getting ready. But only the last crows need any on the right, so
// that comes slowly and late, and the first ones aren't crowded.
pub fn Show.room_needed(self, now: Int) -> Room {
  notice = if @billing == :encore { flight_ticks } else { prelude_ticks }
  early = progress(@start - notice, @start, now)
  late = progress(@turn_start(2), @turn_start(last_rank), now)
  room = @staging.room
  Room { left: room.left * early, right: room.right * late, drop: room.drop * early }
}

// This goes smoothly from 0 to 1 between two ticks.
fn progress(from: Int, to: Int, now: Int) -> F64 { ease_in_out(F64(now - from) / F64(to - from)) }

// Which of its poses a crow is due to strike. It eases in before the first, and out after the last.
pub spec fn Show.frame_due(self, rank: Int, now: Int) -> Int {
  now - @turn_due(rank) - easing_ticks
}

pub spec fn Show.turn_due(self, rank: Int) -> Int {
  @start + max(rank * second, rank * (7 * second / 4) - @haste)
}

pub spec fn Show.is_leisurely(self) -> Bool {
  every rank in 0..cast_size { @turn_due(rank) == @start + rank * (7 * second / 4) }
}

pub spec fn Show.turn_length(self) -> Int { @rumor.fling.poses.size + 2 * easing_ticks }

pub spec fn Show.free_at(self, rank: Int) -> Int { @turn_due(rank) + @turn_length() }

pub spec fn Show.is_turn_of(self, rank: Int, now: Int) -> Bool {
  0 <= @frame_due(rank, now) + easing_ticks < @turn_length()
}

pub spec fn Show.is_over(self, now: Int) -> Bool {
  @frame_due(last_rank, now) + easing_ticks >= @turn_length()
}

// Returns none unless it's this crow's turn.
pub fn Show.performance(self, rank: Int, now: Int) -> Performance? {
  require 0 <= rank < cast_size
  spec due = @frame_due(rank, now)
  spec impression = @rumor.impressions[rank]
  claim (result is not none) == (@is_turn_of(rank, now) and impression.size > 0)

  // It strikes every pose of its own impression at full strength, in order and one to a tick.
  claim if 0 <= due < impression.size {
    result == Performance { pose: impression[due], frame: due, strength: 1.0 }
  }

  // It holds the first pose while it eases in, and the last while it eases out.
  claim if result is some(struck) {
    struck.frame == max(0, min(due, impression.size - 1))
      and struck.pose == impression[struck.frame]
  }

  margin = min(now - @turn_start(rank), @turn_end(rank) - 1 - now)
  if margin < 0 { return none }

  poses = @rumor.impressions[rank]
  frame = max(0, min(now - @turn_start(rank) - easing_ticks, poses.size - 1))
  strength = if margin < easing_ticks { F64(margin) / F64(easing_ticks) } else { 1.0 }
  Performance { pose: try poses.get(frame), frame, strength }
}

// Each crow begins hot gossip a second after the one before, unless it's still busy then, and in
// that case it begins as soon as it's free.
pub proof fn waits_only_for_a_busy_crow(ahead: [Show], hot: Show, rank: Int) {
  require is_all_the_haste_there_is_room_for(ahead, hot.start, hot.haste) and 0 < rank < cast_size
  claim hot.turn_due(rank) == hot.turn_due(rank - 1) + second
    or any show in ahead { show.free_at(rank) == hot.turn_due(rank) }
}

// The first crow performs the recorded fling, pose for pose.
pub proof fn performs_the_fling(show: Show, now: Int) {
  spec due = show.frame_due(0, now)
  spec poses = show.rumor.fling.poses
  claim if 0 <= due < poses.size { show.performance(0, now)?.pose == poses[due] }
}

// Each of the others overdoes what the crow before it performed, from one second to a second and
// three quarters earlier.
pub proof fn overdoes_what_it_saw(show: Show, rank: Int, earlier: Int, now: Int) {
  require 0 < rank < cast_size and now - earlier == show.turn_due(rank) - show.turn_due(rank - 1)
  claim second <= now - earlier <= 7 * second / 4
  claim match (show.performance(rank - 1, earlier), show.performance(rank, now)) {
    (some(seen), some(copied)) => is_overdone_pose(seen.pose, copied.pose)
    (none, none) => true
    else => false
  }
}
