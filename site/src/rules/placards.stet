// Hands out the crowd's placards, to guests who can hold them where they'll be seen.
import ./plane { Point, point }
import ./seating { Seat }
import ./stage { Stage }

pub const slogans: List<Text> = [
  "BOO", "MEH", "REFUND", "YAWN", "CAWFUL", "NOT SCARED", "CORNY", "LAST STRAW",
]

// The early guests sit the furthest apart, so they're offered the signs first.
const first_sign_holder = 3

// A placard sways this many radians each way.
pub const widest_sway = 0.12
pub const card_depth = 48

// `height` is from the bottom of its stick to its top.
pub data Card { half_width: Int, height: Int }

pub const star_card = Card { half_width: 24, height: 108 }

pub fn card_for(slogan: Str) -> Card {
  Card { half_width: min(86, 16 + 9 * slogan.size), height: 122 }
}

// A sign is known by its place in `slogans`.
pub type Placard = sign(Int) | star

// Where a guest holds the stick, measured from its feet.
pub fn stick_for(side: F64) -> Point { point(side * 24.0, -38.0) }

// The placard of each guest that has one. Half of those with no sign have a star.
pub fn placards_on(stage: Stage, seats: [Seat]) -> Map<Int, Placard> {
  var placards = Map<Int, Placard>(), covered = foreground(stage)
  for seat in seats {
    if seat.guest % 2 == 0 and swept_by(star_card, seat, stage).is_clear_of(covered) {
      placards[seat.guest] = :star
    }
  }

  var next = 0
  for seat in seats.sorted_by(seat => seat.guest)[first_sign_holder..] {
    area = swept_by(card_for(slogans.get(next) else break), seat, stage)
    if not area.is_clear_of(covered) { continue }
    placards[seat.guest] = :sign(next)
    covered.push(area)
    next += 1
  }

  placards
}

data Area { low: Point, high: Point }

fn Area.is_clear_of(self, others: [Area]) -> Bool {
  others.all(other => {
    overlap = @high.min(other.high) - @low.max(other.low)
    overlap.x <= 0.0 or overlap.y <= 0.0
  })
}

// His arms at rest, the rest of him, and the pumpkin with the critic on it.
fn foreground(stage: Stage) -> List<Area> {
  (foot, pumpkin) = (stage.foot(), stage.pumpkin())
  [
    Area { low: foot + point(-188.0, -266.0), high: foot + point(188.0, -170.0) },
    Area { low: foot + point(-82.0, -440.0), high: foot + point(82.0, 5.0) },
    Area { low: pumpkin + point(-55.0, -108.0), high: pumpkin + point(55.0, 72.0) },
  ]
}

// All that a card can cover as it sways, with its outline.
fn swept_by(card: Card, seat: Seat, stage: Stage) -> Area {
  half_size = point(F64(card.half_width), F64(card_depth) / 2.0)
  leeway = point(F64(card.height), half_size.x) * widest_sway + point(2.0, 2.0)
  middle = stick_for(seat.side(stage)) + point(0.0, half_size.y - F64(card.height))
  Area {
    low: seat.feet + (middle - half_size - leeway) * seat.scale,
    high: seat.feet + (middle + half_size + leeway) * seat.scale,
  }
}
