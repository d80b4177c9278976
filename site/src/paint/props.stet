// The things that critics sit on and hold up.
import browser
import ../rules/chance { jitter }
import ../rules/placards { Card, card_depth, card_for, star_card }
import ../rules/plane { Point, point }
import ./pen {
  Color, Pen, cream, cutout, gold, hsl, ink, line, outline, oval, polygon, shadow, star,
}

// The layout of a gold star, and of the four smaller blanks to its right.
pub data StarRow {
  y: F64,
  gold_x: F64,
  gold_radius: F64,
  first_blank_x: F64,
  spacing: F64,
  blank_radius: F64,
  blank_outline: F64,
}

// One star out of five.
pub fn paint_rating(pen: Pen, row: StarRow) {
  paint_gold_star(pen, point(row.gold_x, row.y), row.gold_radius)
  for place in 0..4 {
    center = point(row.first_blank_x + row.spacing * F64(place), row.y)
    star(pen, center, 5, row.blank_radius, 0.48, cream)
    outline(pen, row.blank_outline, "#a89a9a")
  }
}

const scorecard_stars = StarRow {
  y: -74.0,
  gold_x: -55.0,
  gold_radius: 19.0,
  first_blank_x: -20.0,
  spacing: 27.0,
  blank_radius: 12.0,
  blank_outline: 1.3,
}

pub fn paint_scorecard(pen: Pen) {
  paint_placard(pen, Card { half_width: 80, height: 100 })
  paint_rating(pen, scorecard_stars)
}

pub fn paint_star_card(pen: Pen) {
  paint_placard(pen, star_card)
  paint_gold_star(pen, point(0.0, -82.0), 19.0)
}

pub fn paint_gold_star(pen: Pen, center: Point, radius: F64) {
  star(pen, center, 5, radius, 0.48, gold)
  outline(pen, 2.0, ink)
}

pub fn paint_sign(pen: Pen, slogan: Str) {
  card = card_for(slogan)
  paint_placard(pen, card)
  pen.font = "bold 26px Georgia, serif"
  pen.text_align = :center
  pen.fill_style = "#c2213f"
  pen.fill_text(slogan, 0, -89, max_width: 2 * card.half_width - 14)
}

// A blank card on a stick, with the origin at the bottom of the stick.
fn paint_placard(pen: Pen, card: Card) {
  Card { half_width, height } = card
  (left, right, top, bottom) = (-half_width, half_width, -height, card_depth - height)
  line(pen, [point(0.0, 0.0), point(0.0, F64(bottom))], 5.0, "#7a3410")
  cutout(pen, [(left, top), (right, top), (right, bottom), (left, bottom)], cream)
  outline(pen, 3.0, ink)
}

// The origin is at its top.
pub fn paint_pumpkin(pen: Pen) {
  oval(pen, point(0.0, 66.0), 56.0, 10.0, shadow)
  oval(pen, point(0.0, 34.0), 53.0, 36.5, ink)
  paint_striped(pen, 6, 9, hsl(24.0, 98.0, 57.0), hsl(16.0, 92.0, 50.0), (across, down) => {
    latitude = 0.4 + down * 2.34
    point(52.0 * latitude.sin() * (across * 1.3).sin(), 34.0 - 36.0 * latitude.cos())
  })
}

// Tiles a curved surface in upright stripes. `surface` takes a place across it, from -1 to 1, and a
// place down it, from 0 to 1.
pub fn paint_striped(
  pen: Pen,
  rows: Int,
  columns: Int,
  even: Color,
  odd: Color,
  surface: fn(F64, F64) -> Point,
) {
  for row in 0..rows {
    (top, bottom) = (F64(row) / F64(rows), F64(row + 1) / F64(rows))
    for column in 0..columns {
      left = F64(2 * column) / F64(columns) - 1.0
      right = left + 2.0 / F64(columns)
      corners = [
        surface(left, top),
        surface(right, top),
        surface(right, bottom),
        surface(left, bottom),
      ]
      color = if column % 2 == 0 { even } else { odd }
      polygon(pen, corners, color.lighter(jitter(row, column) * 4.0).css())
      outline(pen, 1.1, "#4a2545")
    }
  }
}
