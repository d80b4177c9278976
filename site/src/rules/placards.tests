import ./mosaic { rows, section_at }
import ./plane { heading }
import ./scarecrow { Scarecrow }
import ./seating { seats_on }

// Whether a point is within `margin` of a card, at either end of its sway or upright.
fn is_on_card(at: Point, margin: F64, card: Card, seat: Seat, stage: Stage) -> Bool {
  from_stick = (at - seat.feet) / seat.scale - stick_for(seat.side(stage))
  [-0.12, 0.0, 0.12].any(sway => {
    from_middle = from_stick.rotate(heading(sway)) + point(0.0, F64(card.height - 24))
    from_middle.x.abs() < F64(card.half_width) + margin / seat.scale
      and from_middle.y.abs() < 24.0 + margin / seat.scale
  })
}

fn expect_placards_in_view(stage: Stage) {
  var covered = List.filled_by(60, step => {
    rim = heading(F64(step))
    stage.pumpkin() + point(rim.x * 49.0, 34.0 + rim.y * 33.0)
  })

  resting = Scarecrow()
  for row in rows {
    section = section_at(resting, row.limb, row.down)
    covered.append(row.tiles.map(tile => stage.foot() + section.place(tile).center))
  }

  seats = seats_on(stage)
  placards = placards_on(stage, seats)
  for seat in seats {
    card = match placards.get(seat.guest) else continue {
      :sign(slogan) => card_for(slogans[slogan])
      :star => star_card
    }

    expect not covered.any(at => is_on_card(at, 4.5, card, seat, stage))
  }

  for slogan in 0..slogans.size { expect placards.values().has(:sign(slogan)) }
  expect placards.values().count(placard => placard == :star) >= 15
}

test "at 1366 by 768, neither he nor the pumpkin covers a placard, and every sign is held" {
  expect_placards_in_view(Stage.fitting(1366.0, 708.0))
}

type Pixels = Int where 200 <= it <= 4000

test "nor does either cover one in any other window" (across: Pixels, down: Pixels) {
  expect_placards_in_view(Stage.fitting(F64(across), F64(down)))
}
