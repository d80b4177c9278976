import ./gestures { stretched }
import ./mosaic { rows, section_at }
import ./plane { point }

fn grip_at(x: F64, y: F64) -> Grip? { Hand.grasping(Scarecrow(), point(x, y))?.grip }

expect grip_at(60.0, -360.0) == :hat
expect grip_at(-170.0, -200.0) == :left_sleeve
expect grip_at(100.0, -230.0) == :right_sleeve
expect grip_at(0.0, -30.0) is none
expect grip_at(300.0, -400.0) is none

test "a pull starts from nothing, and ends with the tip in the hand" {
  hand = Hand.grasping(Scarecrow(), point(20.0, -380.0)) else panic("it missed his hat")
  expect hand.pull(point(20.0, -380.0)).length() < 1e-9
  expect (hand.pull(point(600.0, -432.0)) - point(600.0, 0.0)).length() < 1e-9
}

test "a stretched sleeve can be caught by its very end" {
  scarecrow = stretched(:left_sleeve, point(-380.0, -190.0))
  end = scarecrow.position(Grip.left_sleeve.limb.tip())
  expect Hand.grasping(scarecrow, end)?.grip == :left_sleeve
}

fn expect_every_tile_to_catch(grip: Grip, pull: Point, lashing: Int) {
  var scarecrow = stretched(grip, pull)
  scarecrow.let_go()
  for _ in 0..lashing { scarecrow.tick() }

  for row in rows {
    if row.down > 12.0 or not Grip.all.any(handle => handle.limb == row.limb) { continue }
    section = section_at(scarecrow, row.limb, row.down)
    expect row.tiles.all(tile => Hand.grasping(scarecrow, section.place(tile).center) is not none)
  }
}

test "however he's stretched, a press on any tile of his hat or his forearms catches him" (
  grip: Grip,
  x: i8,
  y: i8,
  lashing: u8,
) {
  expect_every_tile_to_catch(grip, point(F64(x), F64(y)) * 10.0, lashing / 4)
}

test "his brim can be caught while it's squashed, and bulges" {
  expect_every_tile_to_catch(:right_sleeve, point(0.0, -970.0), 37)
}
