// The timetable by which one rumor travels along the bunting.
import ./pose { Pose }
import ./rumor { Rumor, cast_size }
import ./ticks { second }

// Each crow starts this long after the one before, so it only ever copies what it has seen.
const handover_ticks = 7 * second / 4

// A crow takes this long to get into its first pose, and as long again to get out of its last.
const easing_ticks = second / 5

pub const last_rank = cast_size - 1

// Shows are numbered from 0, and `start` is the tick at which the first crow begins.
pub data Show { number: Int, rumor: Rumor, start: Int }

// `frame` is the pose's place in the impression, and `strength` is 1 except while easing in or out.
pub data Performance { pose: Pose, frame: Int, strength: F64 }

pub fn Show.turn_start(self, rank: Int) -> Int { @start + rank * handover_ticks }

pub fn Show.turn_end(self, rank: Int) -> Int {
  @turn_start(rank) + @rumor.fling.poses.size + 2 * easing_ticks
}

// The bunting twangs when the last crow gets to the part where the scarecrow was let go.
pub fn Show.climax(self) -> Int { @turn_start(last_rank) + easing_ticks + @rumor.fling.windup }

// Returns none unless it's this crow's turn.
pub fn Show.performance(self, rank: Int, now: Int) -> Performance? {
  margin = min(now - @turn_start(rank), @turn_end(rank) - 1 - now)
  if margin < 0 { return none }

  poses = @rumor.impressions[rank]
  frame = max(0, min(now - @turn_start(rank) - easing_ticks, poses.size - 1))
  strength = min(1.0, F64(margin) / F64(easing_ticks))
  Performance { pose: try poses.get(frame), frame, strength }
}
