// Paints the scarecrow, with the origin at the foot of his post.
import browser
import ../rules/chance { jitter, scatter }
import ../rules/mosaic { Row, Section, Tile, rows, section_at, tile_size }
import ../rules/outfit { Glaze }
import ../rules/plane { Point, limited, point }
import ../rules/scarecrow { Scarecrow }
import ../rules/skeleton { Limb }
import ./pen { Pen, disc, hsl, ink, outline, oval, polygon, shadow, square }

const eye_row = 11.6
const mouth_row = 16.2

// Each glaze's shades, from dark to light. A browser is slow to read a color that it hasn't just
// seen.
const shade_count = 10
const shades: List<List<Text>> = Glaze.all.map(shades_of)

fn shades_of(glaze: Glaze) -> List<Text> {
  darkest = hsl(glaze.hue, glaze.saturation, glaze.lightness - 5.0)
  List.filled_by(shade_count, shade => darkest.lighter(F64(shade) * 3.3).css())
}

pub fn paint(pen: Pen, scarecrow: Scarecrow, time: F64) {
  lean = scarecrow.offset(Limb.spine.tip()).x
  oval(pen, point(lean * 0.3, 2.0), 80.0 + lean.abs() * 0.3, 13.0, shadow)

  // Each row's rubber goes down a row early, so that its edge doesn't cover the tiles before it.
  paint_rubber(pen, scarecrow, rows[0])
  for index, row in rows {
    if rows.get(index + 1) is some(next) { paint_rubber(pen, scarecrow, next) }
    paint_tiles(pen, section_at(scarecrow, row.limb, row.down), row.tiles, time)
  }

  paint_face(pen, scarecrow, time)
}

// The rubber is as dark as grout at rest, and grows paler as it's stretched.
fn paint_rubber(pen: Pen, scarecrow: Scarecrow, row: Row) {
  top = section_at(scarecrow, row.limb, row.down - 0.5)
  bottom = section_at(scarecrow, row.limb, row.down + 0.5)
  strain = (top.stretch - 1.0).clamp(0.0, 1.0)
  glaze = row.tiles[row.tiles.size / 3].glaze
  color = hsl(glaze.hue, 50.0, 13.0 + glaze.lightness * 0.3 * strain).css()
  var left = row.tiles[0].across - 0.5
  for index, tile in row.tiles {
    next = row.tiles.get(index + 1)?.across else F64.infinity()
    if next == tile.across + 1.0 { continue }

    // This is the end of a run of tiles with no gaps in it.
    right = tile.across + 0.5
    corners = [top.beside(left), top.beside(right), bottom.beside(right), bottom.beside(left)]
    polygon(pen, corners, color)
    outline(pen, 4.5, color)
    left = next - 0.5
  }
}

fn paint_tiles(pen: Pen, section: Section, tiles: [Tile], time: F64) {
  for tile in tiles {
    place = section.place(tile)
    crooked = place.outward.rotate(point(1.0, jitter(tile.number, 3) * 0.08))
    color = shades[Int(tile.glaze)][shade_of(tile, place.outward, time)]
    square(pen, place.center, crooked, tile_size - 1.1, color)
  }
}

// Each tile catches the light now and then, and whenever it's turned to its own particular angle.
fn shade_of(tile: Tile, facing: Point, time: F64) -> Int {
  phase = jitter(tile.number, 4) * 40.0 + (facing.x + facing.y) * 3.0 + time * 0.5
  shine = max(0.0, phase.sin()).powi(120)
  (scatter(tile.number, 5) * 4.0 + shine * 6.0).to_int_clamped(0, shade_count - 1)
}

fn paint_face(pen: Pen, scarecrow: Scarecrow, time: F64) {
  pull = scarecrow.offset(scarecrow.hold?.grip.limb.tip() else Limb.spine.tip())
  alarm = min(1.0, pull.length() / 300.0)
  gaze = limited(pull / -30.0 + point((time * 0.7).sin() * 2.5, 0.0), 4.0)
  eyes = section_at(scarecrow, :spine, eye_row)
  paint_eye(pen, eyes.beside(-2.1), 11.5 + alarm * 6.0, gaze)
  paint_eye(pen, eyes.beside(2.1), 9.0 + alarm * 6.0, gaze)

  if alarm < 0.2 { return }
  mouth = section_at(scarecrow, :spine, mouth_row)
  disc(pen, mouth.center, alarm * 17.0, ink)
  disc(pen, mouth.center - mouth.outward * (alarm * 7.0), alarm * 8.0, "#ff7a93")
}

fn paint_eye(pen: Pen, center: Point, radius: F64, gaze: Point) {
  disc(pen, center, radius + 2.0, ink)
  disc(pen, center, radius, "white")
  disc(pen, center + gaze, 5.0, ink)
}
