// Ready-made flings, for someone who has no pointer or would like a suggestion.
import math { tau }
import ./plane { Point, heading, point }
import ./skeleton { Grip }

pub table Stunt | label: Str | grip: Grip    | ticks: Int | is_in_bar: Bool {
  droop         | "Droop"    | :hat          | 130        | true
  lash          | "Lash"     | :hat          | 90         | true
  wave          | "Wave"     | :left_sleeve  | 90         | true
  spin          | "Spin"     | :hat          | 190        | true
  twitch        | "Twitch"   | :right_sleeve | 40         | false
  boing         | "Boing"    | :hat          | 70         | false
  shake         | "Shake"    | :hat          | 160        | false
}

// Where the hand is at this tick, measured from the grip's home.
pub fn Stunt.pull(self, tick: Int) -> Point {
  done = F64(tick) / F64(@ticks)
  eased = 1.0 - (1.0 - done).powi(2)
  match self {
    :droop => point(85.0 * eased, 130.0 * eased * eased)
    :lash => point(560.0 * eased, 110.0 * eased * eased)
    :wave => point(-380.0 * eased, -190.0 * eased * eased)
    :spin => (heading(2.0 * tau * done) * 270.0 + point(0.0, 70.0)) * min(1.0, 6.0 * done)
    :twitch => point(60.0, -25.0) * eased
    :boing => point(0.0, -300.0) * eased
    :shake => point(200.0 * (3.25 * tau * done).sin(), 0.0)
  }
}
