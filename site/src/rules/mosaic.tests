import ./gestures { stretched }
import ./plane { point }
import ./skeleton { Grip, homes }
import ./ticks { second }

fn placements(scarecrow: Scarecrow) -> List<Placement> {
  rows.flat_map(row => row.tiles.map(tile => section_at(scarecrow, row.limb, row.down).place(tile)))
}

test "at rest, each tile lies where the pattern has it" {
  for row in rows {
    outward = row.limb.resting_bone() / 36.0
    middle = homes[row.limb.tip()] - outward * (9.0 * row.down)
    for tile in row.tiles {
      placed = section_at(Scarecrow(), row.limb, row.down).place(tile)
      expect (placed.center - middle - outward.perpendicular() * (9.0 * tile.across)).length()
        < 1e-9
      expect (placed.outward - outward).length() < 1e-9
    }
  }

  expect parted_joints(Scarecrow()) == []
}

test "each letter of the pattern is cut into a tile of its own" {
  letters = garments.map(garment => garment.pattern).join("")
  tiles = rows.flat_map(row => row.tiles)
  expect tiles.map(tile => tile.glaze.letter)
    == letters.bytes.filter(c => c is not ' ' | '.' | '\n')
  expect Set.of(tiles.map(tile => tile.number)).size == tiles.size
  expect cut_tiles("s.sD", 0).map(tile => tile.across) == [-1.5, 0.5, 1.5]
}

test "the tiles part along the sleeve that's pulled, and not along the other" {
  scarecrow = stretched(:left_sleeve, point(-500.0, 0.0))
  expect section_at(scarecrow, :left_arm, 8.0).stretch > 2.5
  expect parted_joints(scarecrow).has(Limb.left_arm.tip())
  expect not parted_joints(scarecrow).has(Limb.right_arm.tip())
}

test "however hard he's pulled, every tile comes back to its place" (grip: Grip, x: i16, y: i16) {
  var scarecrow = stretched(grip, point(F64(x), F64(y)))
  expect placements(scarecrow).all(placed => placed.center.is_finite())
  scarecrow.let_go()
  for _ in 0..5 * second { scarecrow.tick() }
  expect placements(scarecrow) == placements(Scarecrow())
}
