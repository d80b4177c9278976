// Lays out the backdrop's tiles as a mosaicist would, in courses that follow what they show: rings
// round the sun, contours along the hills, and furrows across the field.
import math { tau }
import ../rules/chance { jitter, scatter }
import ../rules/plane { Point, heading, point }
import ../rules/stage { Stage }
import ./pen { Color, hsl }

const course = 14.0
const sun_radius = 13.0 * course

pub data Tessera { corners: List<Point>, color: Color }

pub fn Tessera.center(self) -> Point { @corners[0].mix(@corners[2], 0.5) }

// The glazed face, which leaves a margin for the grout.
pub fn Tessera.face(self, seed: Int) -> List<Point> {
  List.filled_by(4, i => @center().mix(@corners[i], 0.87 + 0.06 * jitter(seed, i)))
}

pub data Landscape {
  sky: List<Tessera>,
  far_hills: List<Tessera>,
  near_hills: List<Tessera>,
  field: List<Tessera>,
}

pub fn Landscape.new(stage: Stage) -> Landscape {
  Landscape {
    sky: sky(stage),
    far_hills: hills(stage, 58.0, 0.0061, hsl(286.0, 34.0, 55.0)),
    near_hills: hills(stage, 24.0, -0.0093, hsl(172.0, 46.0, 38.0)),
    field: field(stage),
  }
}

// The sun sets right behind the scarecrow's head, and gives him a halo that he hasn't earned.
fn sky(stage: Stage) -> List<Tessera> {
  sun = stage.foot() - point(0.0, 285.0)
  var tiles = List<Tessera>()
  for ring in 0..=(sun.length() / course).to_int_clamped() {
    inner = F64(ring) * course
    count = 6 * ring + 4
    for index in 0..count {
      angle = tau * (F64(index) + scatter(ring, 0)) / F64(count)
      (from, to) = (heading(angle), heading(angle + tau / F64(count)))
      corners = [from * inner, from * (inner + course), to * (inner + course), to * inner]
      at = sun + corners[0]
      if not is_in_sky(stage, at) { continue }
      color = sky_color(stage, at, inner, angle)
      tiles.push(Tessera { corners: corners.map(corner => sun + corner), color })
    }
  }

  tiles
}

fn is_in_sky(stage: Stage, at: Point) -> Bool {
  -25.0 < at.x < stage.width + 25.0 and -25.0 < at.y < stage.horizon() + 25.0
}

// These run from the top of the sky down to the horizon.
const sky_colors = [
  hsl(205.0, 62.0, 50.0),
  hsl(188.0, 56.0, 58.0),
  hsl(172.0, 48.0, 71.0),
  hsl(120.0, 24.0, 83.0),
  hsl(48.0, 80.0, 79.0),
  hsl(24.0, 95.0, 73.0),
  hsl(-4.0, 85.0, 68.0),
]

// The depth is from 0 at the top of the sky to 6 at the horizon.
pub fn sky_at(depth: F64) -> Color {
  band = depth.to_int_clamped(0, 5)
  sky_colors[band].mix(sky_colors[band + 1], depth.clamp(0.0, 6.0) - F64(band))
}

fn sky_color(stage: Stage, at: Point, from_sun: F64, angle: F64) -> Color {
  if from_sun < sun_radius {
    return hsl(50.0, 100.0, 90.0 - 16.0 * (from_sun / sun_radius).powi(3))
  }

  if from_sun < sun_radius + course { return hsl(38.0, 100.0, 58.0) }

  dither = jitter((at.x * 7.0 + at.y * 131.0).to_int_clamped(), 0) * 0.16
  color = sky_at(at.y / stage.horizon() * 6.0 + dither)
  is_in_ray = (angle * 14.0 + (from_sun / 55.0).sin() * 0.7).sin() > 0.25
  if is_in_ray { color.lighter(7.0) } else { color }
}

// The hills dip toward the middle, to let the sun through.
fn hills(stage: Stage, height: F64, waviness: F64, color: Color) -> List<Tessera> {
  var tiles = List<Tessera>()
  for row in 0..10 {
    for column in -1..=(stage.width / course).to_int_clamped() {
      left = (F64(column) + scatter(row, 1)) * course
      tops = [left, left + course].map(x => {
        from_middle = x - stage.width / 2.0
        rise =
          min(1.3, from_middle.abs() / 330.0) * (1.0 + 0.45 * (from_middle * waviness + 1.0).sin())
        point(x, stage.horizon() - 10.0 - height * rise + F64(row) * 11.0)
      })

      if tops[0].y > stage.horizon() + 12.0 { continue }
      corners = [tops[0], tops[1], tops[1] + point(0.0, 11.0), tops[0] + point(0.0, 11.0)]
      tiles.push(Tessera { corners, color: color.lighter(if row == 0 { 13.0 } else { -F64(row) }) })
    }
  }

  tiles
}

// The columns fan out from a point above the horizon, so the tiles grow as they come nearer.
fn field(stage: Stage) -> List<Tessera> {
  columns = (stage.width / 16.0).to_int_clamped() + 8
  var tiles = List<Tessera>(), top = -4.0
  while stage.horizon() + top < stage.height + 10.0 {
    bottom = top + 9.0 + top * 0.025
    for column in -columns..columns {
      corners = [(column, top), (column + 1, top), (column + 1, bottom), (column, bottom)].map(
        ((across, down)) => furrow_point(stage, across, down)
      )
      if not (-40.0 < corners[0].x < stage.width + 20.0) { continue }
      tiles.push(Tessera { corners, color: crop_color(column, top, tiles.size) })
    }

    top = bottom
  }

  tiles
}

fn furrow_point(stage: Stage, column: Int, depth: F64) -> Point {
  nearness = depth / (stage.height - stage.horizon())
  x = F64(column) * (11.0 + 5.5 * nearness) + 20.0 * (nearness * 5.5).sin()
  point(stage.width / 2.0 + x, stage.horizon() + depth + 4.0 * (x / 90.0).sin())
}

fn crop_color(column: Int, depth: F64, seed: Int) -> Color {
  luck = scatter(seed, 2)
  color = match column.floor_mod(9) {
    0 | 1 if luck < 0.13 => hsl(357.0, 85.0, 56.0)  // A poppy.
    0 | 1 => hsl(24.0, 72.0, 49.0)
    2 | 8 => hsl(35.0, 86.0, 55.0)
    5 => hsl(49.0, 95.0, 68.0)
    else => hsl(43.0, 92.0, 60.0)
  }

  color.lighter(4.0 - min(depth / 35.0, 9.0))
}
