// The critics who hear the news and fly in to fill the field.
import ./show { Show }
import ./ticks { second }

pub const capacity = 100
const flight_ticks = 2 * second
const ticks_between_guests = second / 9

pub type Crowd {
  // The tick at which each guest lands, which may be still to come.
  pub readonly landings: List<Int> = [],

  // The last rumor to have reached the end of the bunting, which everyone then joins in with.
  pub chorus: Show? = none,
}
  claim @landings.size <= capacity

pub fn Crowd.new() -> Crowd { Crowd {} }

pub fn Crowd.invite(edit self, guests: Int, now: Int) {
  claim @landings.size == min(old @landings.size + max(guests, 0), capacity)
  claim @landings == with_guests(old @landings, guests, now)

  for place in 0..min(guests, capacity - @landings.size) {
    @landings.push(now + flight_ticks + place * ticks_between_guests)
  }
}

// As many as there are seats for land in two seconds, one after another.
pub spec fn with_guests(landings: [Int], guests: Int, now: Int) -> [Int] {
  admitted = max(0, min(guests, 100 - landings.size))
  landings + range_list(0, admitted).map(place => now + 2 * second + place * (second / 9))
}

pub fn Crowd.seated(self, now: Int) -> Int { @landings.count(landing => landing <= now) }

pub fn Crowd.is_sold_out(self, now: Int) -> Bool { @seated(now) == capacity }

// How much of its flight a guest has left. That's 0 once it has landed, and over 1 until it leaves.
pub fn Crowd.flight_left(self, guest: Int, now: Int) -> F64 {
  max(0.0, F64(@landings[guest] - now) / F64(flight_ticks))
}
