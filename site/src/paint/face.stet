// Paints a crow's head, with the origin at its middle.
import browser
import math { pi, tau }
import ../rules/plane { Point, heading, origin, point }
import ./pen { Pen, cream, cutout, disc, gold, ink, line, outline, oval, placed, red }

pub type Hat = bare | monocle | scarecrow_hat | top_hat | boater | beret | party_hat

pub data Face {
  // This is -1 for a beak that points left, and 1 for one that points right.
  side: F64,
  hat: Hat = :bare,
  gaze: Point = origin,
  time: F64 = 0.0,

  // These go from 0 to 1. As a crow gets ruder, its eyes bulge and roll, and its tongue comes out.
  gape: F64 = 0.0,
  rudeness: F64 = 0.0,
  eyelids: F64 = 0.5,
}

pub fn paint(pen: Pen, face: Face) {
  pen.save()
  swelling = 1.0 + 0.3 * face.rudeness
  pen.scale(face.side * swelling, swelling)
  cutout(pen, [(2, -16), (-6, -30), (-8, -20), (-18, -26), (-15, -10)], ink)
  disc(pen, origin, 20.0, ink)
  if face.rudeness > 0.5 { paint_tongue(pen, face) }
  paint_beak(pen, face.gape)
  gaze = point(face.gaze.x * face.side, face.gaze.y * 0.4 + 0.5)
  for eye, center in [point(-6.0, -4.0), point(10.0, -6.0)] {
    rolling = heading(face.time * (if eye == 0 { 11.0 } else { -14.0 }))
    radius = 7.5 + face.rudeness * (if eye == 0 { 4.0 } else { 1.5 })
    paint_eye(pen, center, radius, gaze.mix(rolling, min(1.0, face.rudeness * 2.0)), face.eyelids)
  }

  paint_hat(pen, face.hat)
  pen.restore()
}

fn paint_eye(pen: Pen, center: Point, radius: F64, gaze: Point, eyelids: F64) {
  disc(pen, center, radius, "white")
  outline(pen, 1.5, ink)
  disc(pen, center + gaze * (radius * 0.45), 3.0, ink)
  if eyelids <= 0.0 { return }

  corner = (eyelids * 2.0 - 1.0).asin()
  pen.begin_path()
  pen.arc(center.x, center.y, radius, pi - corner, tau + corner)
  pen.fill_style = "#7468bd"
  pen.fill()
  outline(pen, 1.5, ink)
}

const hinge = point(6.0, 9.0)

fn paint_beak(pen: Pen, gape: F64) {
  placed(
    pen,
    hinge,
    0.55 * gape,
    1.0,
    () => cutout(pen, [(-3, 0), (2, 8), (18, 6), (29, 1)], "#e8821a"),
  )
  placed(
    pen,
    hinge,
    -0.3 * gape,
    1.0,
    () => cutout(pen, [(-3, 0), (2, -9), (19, -8), (37, 2)], gold),
  )
}

fn paint_tongue(pen: Pen, face: Face) {
  tongue = List.filled_by(8, step => {
    along = F64(step)
    hinge + point(7.5 * face.rudeness, 0.8 + (along - face.time * 30.0).sin()) * along
  })

  line(pen, tongue, 9.5, ink)
  line(pen, tongue, 6.5, "#ff5c85")
}

fn paint_hat(pen: Pen, hat: Hat) {
  match hat {
    :bare => return
    :monocle => {
      cutout(pen, [(-13, 17), (13, 31), (13, 17), (-13, 31)], red)  // A bow tie.
      disc(pen, point(-6.0, -4.0), 10.0, "#ffffff30")
      outline(pen, 2.5, gold)
      line(pen, [point(-14.0, 2.0), point(-20.0, 16.0), point(-17.0, 30.0)], 1.3, gold)
    }
    :scarecrow_hat => paint_brimmed_hat(pen, 33, 1, "#8a45c7", gold)
    :top_hat => paint_brimmed_hat(pen, 27, 14, "#4a3f78", red)
    :boater => paint_brimmed_hat(pen, 13, 12, cream, "#2f6fde")
    :beret => {
      line(pen, [point(-4.0, -24.0), point(-2.0, -32.0)], 3.0, ink)
      oval(pen, point(-4.0, -20.0), 21.0, 8.0, red)
      outline(pen, 1.5, ink)
    }
    :party_hat => {
      cutout(pen, [(-16, -13), (-9, -46), (8, -18)], "#1fc1a1")
      disc(pen, point(-9.0, -46.0), 4.5, cream)
    }
  }
}

// `top` is half its width at the top.
fn paint_brimmed_hat(pen: Pen, height: Int, top: Int, color: Str, band: Str) {
  cutout(pen, [(-13, -18), (-top, -18 - height), (top, -18 - height), (13, -18)], color)
  line(pen, [point(-9.5, -23.0), point(9.5, -23.0)], 4.5, band)
  oval(pen, point(0.0, -18.0), 25.0, 3.5, color)
  outline(pen, 1.5, ink)
}
