// Brief flourishes. Each is painted from its cue and its age alone, so there are no particles to
// keep.
import browser
import math { pi }
import ../rules/chance { jitter }
import ../rules/cue { Happening }
import ../rules/festival { Festival }
import ../rules/perch { perch_knots }
import ../rules/plane { Point, point }
import ../rules/stage { Stage }
import ../rules/ticks { in_seconds }
import ./firework
import ./landscape { Landscape, Tessera }
import ./pen { Pen, cutout, placed, polygon, star }

pub fn paint_behind(pen: Pen, stage: Stage, land: Landscape, now: Int, happening: Happening) {
  age = in_seconds(now - happening.at)
  match happening.cue {
    :flung(strength) => paint_ripple(pen, stage, land.field, strength, age)
    :twanged => firework.paint(pen, stage, happening.at, age)
    else => return
  }
}

// When he's let go, a ring of light runs out through the field's tiles from the foot of his post.
fn paint_ripple(pen: Pen, stage: Stage, field: [Tessera], strength: F64, age: F64) {
  brightness = (0.4 + 0.6 * strength) - age * 0.7
  if brightness <= 0.0 { return }
  foot = stage.foot()
  for tile in field {
    away = tile.corners[0] - foot
    nearness = 1.0 - (point(away.x, away.y * 2.6).length() - age * 750.0).abs() / 45.0
    if nearness <= 0.0 { continue }
    pen.global_alpha = brightness * nearness * 0.9
    polygon(pen, tile.corners, "#fffdf0")
  }

  pen.global_alpha = 1
}

pub fn paint_in_front(pen: Pen, stage: Stage, festival: Festival, happening: Happening) {
  age = in_seconds(festival.now - happening.at)
  match happening.cue {
    :clacked(joint) =>
      paint_spark(pen, stage.foot() + festival.scarecrow.position(joint), happening.at + joint, age)
    :tossed(rank) =>
      paint_lost_feathers(pen, stage.knot(perch_knots[rank], festival.room), happening.at, age)
    else => return
  }
}

fn paint_spark(pen: Pen, near: Point, seed: Int, age: F64) {
  life = age / 0.25
  if life >= 1.0 { return }
  center = near + point(jitter(seed, 0), jitter(seed, 1)) * 30.0
  star(pen, center, 4, 20.0 * (life * pi).sin(), 0.2, "white")
}

const feather_shape = [(-14, -3), (-2, 4), (8, 3), (14, -3), (2, -3)]

fn paint_lost_feathers(pen: Pen, perch: Point, seed: Int, age: F64) {
  size = min(1.0, 2.5 - age)
  if size <= 0.0 { return }
  for feather in 0..3 {
    rock = (age * 4.0 + F64(feather) * 2.0).sin()
    puff = point(jitter(seed, feather) * 80.0, jitter(seed, feather + 3) * 30.0 - 70.0)
    at = perch + puff * (1.0 - (age * -6.0).exp()) + point(rock * 18.0, age * 70.0 - 30.0)
    placed(pen, at, rock * -0.6, size, () => cutout(pen, feather_shape, "#35306e"))
  }
}
