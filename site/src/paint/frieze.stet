// The picture across the top of the scrapbook: the six crows, sitting for their portrait.
import browser
import math { pi }
import ../rules/bunting { Bunting }
import ../rules/chance { jitter }
import ../rules/perch { perch_knots }
import ../rules/plane { heading, point }
import ../rules/show { last_rank }
import ../rules/stage { Room, Stage }
import ./crow { Puppet }
import ./face { Face }
import ./flags
import ./landscape { sky_at }
import ./pen { Pen, placed, prepare, square }

// It's the strip of this stage that has the bunting in it.
const backcloth = Stage { width: 1500.0, height: 860.0, zoom: 1.0 }
const top = 105.0
const height = 230.0
const density = 1.5
const tile_size = 17.0

pub fn paint(pen: Pen) {
  pen.canvas.width = (backcloth.width * density).to_int_clamped()
  pen.canvas.height = (height * density).to_int_clamped()
  prepare(pen, density, point(0.0, top))
  paint_sunset(pen)
  flags.paint(pen, backcloth, Bunting(), Room {}, 0.0)
  for rank, knot in perch_knots {
    placed(pen, backcloth.knot(knot, Room {}), 0.0, 1.0, () => crow.paint(pen, sitter(rank)))
  }
}

// Rings of tiles, from red in the middle to blue at the ends.
fn paint_sunset(pen: Pen) {
  sun = point(backcloth.width / 2.0, top + height + tile_size)
  for ring in 1..48 {
    (radius, color) = (F64(ring) * tile_size, sky_at(6.3 - F64(ring) / 7.0))
    for place in 0..=3 * ring {
      outward = heading(-pi * F64(place) / F64(3 * ring))
      center = sun + outward * radius
      if center.y < top - tile_size { continue }
      square(pen, center, outward, tile_size - 1.0, color.lighter(jitter(ring, place) * 6.0).css())
    }
  }
}

// Each is ruder than the one before.
fn sitter(rank: Int) -> Puppet {
  rudeness = F64(rank) / F64(last_rank)
  var puppet = Puppet {
    face: Face {
      side: if rank == last_rank { -1.0 } else { 1.0 },
      hat: if rank == 0 { :monocle } else { :bare },
      time: F64(rank),
      gape: rudeness,
      rudeness,
      eyelids: 0.5 - rudeness,
    },
  }

  if rank > 2 { puppet.flap(F64(rank)) }
  puppet
}
