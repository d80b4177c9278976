// Lays the scarecrow's tiles over his limbs. A tile has no position of its own that could drift or
// be lost: where it lies is worked out afresh from where his joints are.
import ./chance { jitter }
import ./outfit { Garment, Glaze, garments }
import ./plane { Point, direction, heading }
import ./scarecrow { Scarecrow }
import ./skeleton { Limb, bone_length, homes }

const rows_per_bone = 4.0
pub const tile_size = bone_length / rows_per_bone

// `across` counts tiles from the middle of the row, and `number` is different for every tile.
pub data Tile { number: Int, across: F64, glaze: Glaze }

// `down` counts rows from the limb's tip to the middle of this one.
pub data Row { limb: Limb, down: F64, tiles: List<Tile> }

// These are in order from back to front.
pub const rows: List<Row> = cut_rows(garments)

fn cut_rows(clothes: [Garment]) -> List<Row> {
  var found = List<Row>()
  for garment in clothes {
    for index, line in garment.pattern.lines() {
      tiles = cut_tiles(line.trim(), found.size * 100)
      found.push(Row { limb: garment.limb, down: F64(garment.first_row + index) + 0.5, tiles })
    }
  }

  found
}

fn cut_tiles(letters: Str, first_number: Int) -> List<Tile> {
  var tiles = List<Tile>()
  for column, letter in letters.bytes {
    if letter == '.' { continue }
    glaze = Glaze.all.first_where(known => known.letter == letter) else panic("an unknown glaze")
    across = F64(column) - F64(letters.size - 1) / 2.0
    tiles.push(Tile { number: first_number + column, across, glaze })
  }

  tiles
}

// A cut across a limb. `outward` points toward the tip, and `stretch` is 1 when he's at rest.
pub data Section { center: Point, outward: Point, stretch: F64 }

// A limb is drawn as a smooth curve, with a parabola round each of its joints.
pub fn section_at(scarecrow: Scarecrow, limb: Limb, down: F64) -> Section {
  along = F64(limb.bones) - down / rows_per_bone
  nearest = along.round().to_int_clamped(0, limb.bones)
  inner = bone_of(scarecrow, limb, max(nearest, 1))
  outer = bone_of(scarecrow, limb, min(nearest + 1, limb.bones))
  share = along - F64(nearest) + 0.5
  bend = (outer * share.powi(2) - inner * (1.0 - share).powi(2)) / 2.0
  tangent = inner.mix(outer, share)
  Section {
    center: scarecrow.position(limb.joint(nearest)) + bend,
    outward: direction(tangent),
    stretch: tangent.length() / bone_length,
  }
}

fn bone_of(scarecrow: Scarecrow, limb: Limb, bone: Int) -> Point {
  scarecrow.position(limb.joint(bone)) - scarecrow.position(limb.joint(bone - 1))
}

// The point this many tiles to one side. Rubber thins when it's stretched and bulges when squashed.
pub fn Section.beside(self, across: F64) -> Point {
  girth = 0.72 + 0.56 / (1.0 + @stretch)
  @center + @outward.perpendicular() * (across * tile_size * girth)
}

pub data Placement { center: Point, outward: Point }

// As a gap opens round a tile, it slides and twists in it.
pub fn Section.place(self, tile: Tile) -> Placement {
  gap = (@stretch - 1.0).abs()
  slide = @outward * (jitter(tile.number, 1) * gap * tile_size * 0.3)
  twist = jitter(tile.number, 2) * min(gap, 1.5) * 0.4
  Placement { center: @beside(tile.across) + slide, outward: @outward.rotate(heading(twist)) }
}

// The outer joint of each bone that's stretched enough for its tiles to have parted.
pub fn parted_joints(scarecrow: Scarecrow) -> List<Int> {
  var parted = List<Int>()
  for limb in Limb.all {
    for bone in 1..=limb.bones {
      if bone_of(scarecrow, limb, bone).length() > 1.1 * bone_length {
        parted.push(limb.joint(bone))
      }
    }
  }

  parted
}

// Whether every tile lies where the pattern has it, and straight, give or take some rounding.
pub fn has_tiles_in_place(scarecrow: Scarecrow) -> Bool {
  rows.all(row => {
    outward = row.limb.resting_bone() / bone_length
    middle = homes[row.limb.tip()] - outward * (tile_size * row.down)
    row.tiles.all(tile => {
      placed = section_at(scarecrow, row.limb, row.down).place(tile)
      home = middle + outward.perpendicular() * (tile_size * tile.across)
      (placed.center - home).length() < 1e-9 and (placed.outward - outward).length() < 1e-9
    })
  })
}

// The build works this out, tile by tile.
const is_laid_to_pattern: Bool = has_tiles_in_place(Scarecrow())

pub proof fn starts_with_tiles_in_place() { claim is_laid_to_pattern }
