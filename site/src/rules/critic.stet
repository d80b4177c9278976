// The first crow, which watches each fling from a pumpkin, and then takes it up to the bunting.
import ./ticks { second }

const judging_ticks = 8 * second / 5
pub const flight_ticks = 7 * second / 10

// The time from raising its scorecard to landing on the bunting.
pub const prelude_ticks = judging_ticks + flight_ticks

// It warms up for an encore if it's on the bunting already, for as long as it would have flown.
pub type Duty = watching | judging | flying_up | warming_up | on_bunting | flying_down

pub data Critic { duty: Duty = :watching, elapsed: Int = 0 }

pub fn Critic.tick(edit self, is_wanted_below: Bool) {
  @elapsed += 1
  next: Duty = match @duty {
    :judging if @elapsed >= judging_ticks => :flying_up
    :flying_up | :warming_up if @elapsed >= flight_ticks => :on_bunting
    :on_bunting if is_wanted_below => :flying_down
    :flying_down if @elapsed >= flight_ticks => :watching
    else => return
  }

  self = Critic { duty: next }
}

// How far along its way it is, from 0 on the pumpkin to 1 on the bunting.
pub fn Critic.ascent(self) -> F64 {
  flown = F64(@elapsed) / F64(flight_ticks)
  match @duty {
    :watching | :judging => 0.0
    :flying_up => flown
    :warming_up | :on_bunting => 1.0
    :flying_down => 1.0 - flown
  }
}

// How long it will be until the critic is ready on the bunting, if it has a show to begin.
pub spec fn Critic.ticks_to_landing(self) -> Int {
  (if @duty == :judging { prelude_ticks } else { flight_ticks }) - @elapsed
}

pub spec fn Critic.is_overdue(self) -> Bool {
  @duty == :judging and @elapsed >= judging_ticks
    or (@duty is :flying_up | :warming_up) and @elapsed >= flight_ticks
}

// This is for claims, which can't call a method that edits.
pub fn Critic.ticked(self, is_wanted_below: Bool) -> Critic {
  var later = copy self
  later.tick(is_wanted_below)
  later
}
