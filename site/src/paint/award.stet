// Paints his Lifetime Achievement Award, and the ceremony that the crows make of it. If it's calm,
// the ceremony is one still picture.
import browser
import ../rules/chance { jitter, pick, scatter }
import ../rules/easing { ease_in_out }
import ../rules/festival { Festival, ceremony_ticks }
import ../rules/mosaic { section_at }
import ../rules/plane { angle_of, heading, origin, point }
import ../rules/stage { Room, Stage }
import ../rules/ticks { in_seconds }
import ./crow { Puppet }
import ./face { Face }
import ./pen { Pen, cream, cutout, gold, ink, line, outline, placed, red, square, star, trace_path }
import ./props { StarRow, paint_gold_star, paint_rating }

const medal_row = 25.0
const confetti_colors: List<Text> = [gold, red, cream, "#1fc1a1", "#8a45c7"]

// This goes from 0 up to 1 as the ceremony opens, and back down as it closes.
fn pomp_of(festival: Festival, is_calm: Bool) -> F64 {
  age = festival.ceremony_age() else return 0.0
  if is_calm { return 1.0 }
  ease_in_out(in_seconds(min(age, ceremony_ticks - age)) / 1.2)
}

// Dusk falls on all but him. It begins below the speech bubbles, so that they can still be read.
pub fn paint_spotlight(pen: Pen, stage: Stage, festival: Festival, is_calm: Bool) {
  pomp = pomp_of(festival, is_calm)
  if pomp == 0.0 { return }
  top = stage.knot(0, Room {}).y - 80.0
  dusk = pen.create_linear_gradient(0, top, 0, top + 260.0)
  dusk.add_color_stop(0, "{ink}00")
  dusk.add_color_stop(1, "{ink}80")
  pen.fill_style = dusk
  pen.global_alpha = pomp
  for (edge, side) in [(0.0, -1.0), (stage.width, 1.0)] {
    near = point(stage.width / 2.0 + side * 100.0, top)
    far = point(stage.width / 2.0 + side * 350.0, stage.height)
    trace_path(pen, [point(edge, top), near, far, point(edge, stage.height)])
    pen.fill()
  }

  pen.global_alpha = 1
}

// It's pinned to his coat, so it goes wherever he's pulled. It swells for the ceremony.
pub fn paint_medal(pen: Pen, stage: Stage, festival: Festival, is_calm: Bool) {
  if not festival.book.is_full() { return }
  coat = section_at(festival.scarecrow, :spine, medal_row)
  lean = angle_of(coat.outward.perpendicular())
  placed(pen, stage.foot() + coat.center, lean, 1.0 + 1.2 * pomp_of(festival, is_calm), () => {
    for side in [-1, 1] {
      cutout(
        pen,
        [(0, 0), (side * 2, 42), (side * 12, 35), (side * 22, 39), (side * 12, 0)],
        "#2f6fde",
      )
    }

    star(pen, origin, 14, 30.0, 0.84, cream)
    outline(pen, 2.0, ink)
    paint_gold_star(pen, origin, 24.0)
  })
}

// Two ushers fly the citation up from below the field.
pub fn paint_citation(pen: Pen, stage: Stage, festival: Festival, time: F64, is_calm: Bool) {
  age = in_seconds(festival.ceremony_age() else return)
  pomp = pomp_of(festival, is_calm)
  if not is_calm { paint_confetti(pen, stage, age, pomp) }

  aloft = stage.foot() + point(0.0, (time * 3.0).sin() * 4.0 - 40.0)
  placed(pen, point(aloft.x, stage.height + 170.0).mix(aloft, pomp), 0.0, 1.0, () => {
    for side in [-1.0, 1.0] {
      var usher = Puppet { face: Face { side: -side, hat: :top_hat, time } }
      usher.flap(time)
      line(pen, [point(side * 290.0, -14.0), point(side * 250.0, 10.0)], 5.0, red)
      placed(pen, point(side * 292.0, -14.0), 0.0, 0.9, () => crow.paint(pen, usher))
    }

    paint_banner(pen)
  })
}

const banner_stars = StarRow {
  y: 46.0,
  gold_x: -84.0,
  gold_radius: 25.0,
  first_blank_x: -34.0,
  spacing: 42.0,
  blank_radius: 17.0,
  blank_outline: 1.6,
}

fn paint_banner(pen: Pen) {
  cutout(pen, [(-258, -52), (258, -52), (258, 92), (-258, 92)], ink)
  for column in 0..43 {
    for y in [-44.0, 84.0] {
      at = point(11.9 * F64(column - 21), y)
      square(pen, at, point(1.0, 0.0), 10.0, if column % 2 == 0 { gold } else { red })
    }
  }

  cutout(pen, [(-254, -36), (254, -36), (254, 76), (-254, 76)], cream)
  pen.text_align = :center
  pen.fill_style = "#c2213f"
  pen.font = "bold 34px Georgia, serif"
  pen.fill_text("Lifetime Achievement Award", 0, 6, max_width: 484)
  paint_rating(pen, banner_stars)
}

fn paint_confetti(pen: Pen, stage: Stage, age: F64, pomp: F64) {
  for tile in 0..90 {
    fallen = (scatter(tile, 0) + age * (0.16 + 0.04 * jitter(tile, 1))).floor_mod(1.0)
    across = stage.width * scatter(tile, 2) + (age * 2.0 + F64(tile)).sin() * 24.0
    color = confetti_colors[pick(confetti_colors.size, tile, 3)]
    square(
      pen,
      point(across, stage.height * fallen),
      heading(F64(tile) + age * 3.0),
      11.0 * pomp,
      color,
    )
  }
}
