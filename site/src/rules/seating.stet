// Finds a place in the field for everyone who could come.
import ./chance { scatter }
import ./crowd { capacity }
import ./plane { Point, point }
import ./stage { Stage }

// A guest who's further back is drawn at a smaller scale.
pub data Seat { guest: Int, feet: Point, scale: F64 }

// Each guest faces the middle. This is 1 if that's to its right, and otherwise -1.
pub fn Seat.side(self, stage: Stage) -> F64 {
  if @feet.x < stage.foot().x { 1.0 } else { -1.0 }
}

// These are in order from back to front.
pub fn seats_on(stage: Stage) -> List<Seat> {
  var seats = List<Seat>()
  for guest in 0..capacity {
    // Each guest looks at a few places, and takes the one with the most elbow room.
    places = List.filled_by(40, attempt => any_place(stage, guest, attempt))
    best = places.max_by(place => elbow_room(stage, place, seats)) else panic("there are 40")
    seats.push(best)
  }

  seats.sorted_by(seat => seat.feet.y)
}

fn any_place(stage: Stage, guest: Int, attempt: Int) -> Seat {
  nearness = scatter(guest, 2 * attempt)
  margin = max(20.0, 150.0 - 4.0 * F64(guest))  // The edges are left for latecomers.
  feet = point(
    margin + scatter(guest, 2 * attempt + 1) * (stage.width - 2.0 * margin),
    stage.horizon() + 16.0 + nearness * (stage.height - stage.horizon() - 4.0),
  )

  // A narrow field needs smaller crows.
  Seat { guest, feet, scale: (0.46 + 0.44 * nearness) * min(1.0, 0.5 + stage.width / 2600.0) }
}

fn elbow_room(stage: Stage, place: Seat, taken: [Seat]) -> F64 {
  if is_in_clearing(stage, place.feet) { return 0.0 }
  var room = F64.infinity()
  for seat in taken {
    room = min(room, (seat.feet - place.feet).length() / place.scale)
  }

  room
}

// The crowd keeps back from the scarecrow and the critic, so that they can still be picked out.
fn is_in_clearing(stage: Stage, feet: Point) -> Bool {
  (from_post, from_pumpkin) = (feet - stage.foot(), feet - stage.pumpkin())
  from_post.x.abs() < 105.0 and from_post.y < 135.0
    or from_pumpkin.x.abs() < 80.0 and -105.0 < from_pumpkin.y < 150.0
}

test "in any window, everyone has a seat of their own in the field" (across: u16, down: u16) {
  stage = Stage.fitting(F64(across), F64(down))
  seats = seats_on(stage)
  expect Set.of(seats.map(seat => seat.guest)).size == 100
  for index, seat in seats {
    expect 0.0 < seat.feet.x < stage.width and stage.horizon() < seat.feet.y < stage.height + 12.0
    expect seats[..index].all(other => (other.feet - seat.feet).length() > 10.0)
  }
}
