// Paints the landscape, which only changes when the window does, and the glitter that plays on it.
import browser
import math { pi }
import ../rules/chance { jitter, pick }
import ../rules/plane { direction }
import ../rules/stage { Room, Stage }
import ./landscape { Landscape }
import ./pen { Color, Pen, polygon, star }

const glint_count = 70

pub fn paint(pen: Pen, land: Landscape) {
  for layer in [land.sky[..], land.far_hills[..], land.near_hills[..], land.field[..]] {
    for tile in layer {
      bed = tile.corners.map(corner => corner + direction(corner - tile.center()) * 3.0)
      grout = Color { ..tile.color, saturation: tile.color.saturation * 0.6 }
      polygon(pen, bed, grout.lighter(-17.0).css())
    }

    for seed, tile in layer {
      glaze = Color { ..tile.color, hue: tile.color.hue + jitter(seed, 5) * 3.0 }
      polygon(pen, tile.face(seed), glaze.lighter(jitter(seed, 6) * 3.5).css())
    }
  }
}

// Each glint swells and fades on one tile, and then moves to another.
pub fn paint_glitter(pen: Pen, stage: Stage, land: Landscape, time: F64) {
  for glint in 0..glint_count {
    layer = if glint % 3 == 0 { land.sky[..] } else { land.field[..] }
    life = time * 0.7 + F64(glint) / F64(glint_count)
    seed = pick(layer.size, life.to_int_clamped(), glint)

    // Above the bunting, a glint would get in front of the speech bubbles.
    if layer[seed].center().y < stage.knot(0, Room {}).y { continue }
    brightness = ((life - life.floor()) * pi).sin().powi(3)
    pen.global_alpha = brightness * 0.75
    polygon(pen, layer[seed].face(seed), "#fffdf0")
    if glint % 2 == 0 {
      star(pen, layer[seed].center(), 4, 19.0 * brightness, 0.16, "white")
    }
  }

  pen.global_alpha = 1
}
