// The things that critics sit on and hold up.
import browser
import ../rules/chance { jitter }
import ../rules/plane { Point, point }
import ./pen { Pen, cream, cutout, gold, hsl, ink, line, outline, oval, polygon, shadow, star }

// One star out of five.
pub fn paint_scorecard(pen: Pen) {
  paint_placard(pen, 80, 100)
  star(pen, point(-55.0, -74.0), 5, 19.0, 0.48, gold)
  outline(pen, 2.0, ink)
  for place in 0..4 {
    star(pen, point(-20.0 + 27.0 * F64(place), -74.0), 5, 12.0, 0.48, cream)
    outline(pen, 1.3, "#a89a9a")
  }
}

pub fn paint_star_card(pen: Pen) {
  paint_placard(pen, 24, 108)
  star(pen, point(0.0, -82.0), 5, 19.0, 0.48, gold)
  outline(pen, 2.0, ink)
}

pub fn paint_sign(pen: Pen, slogan: Str) {
  half_width = min(86, 16 + 9 * slogan.size)
  paint_placard(pen, half_width, 122)
  pen.font = "bold 26px Georgia, serif"
  pen.text_align = :center
  pen.fill_style = "#c2213f"
  pen.fill_text(slogan, 0, -89, max_width: 2 * half_width - 14)
}

// A blank card on a stick, with the origin at the bottom of the stick.
fn paint_placard(pen: Pen, half_width: Int, height: Int) {
  (top, bottom) = (-height, 48 - height)
  line(pen, [point(0.0, 0.0), point(0.0, F64(bottom))], 5.0, "#7a3410")
  cutout(
    pen,
    [(-half_width, top), (half_width, top), (half_width, bottom), (-half_width, bottom)],
    cream,
  )
  outline(pen, 3.0, ink)
}

// The origin is at its top.
pub fn paint_pumpkin(pen: Pen) {
  oval(pen, point(0.0, 66.0), 56.0, 10.0, shadow)
  for row in 0..6 {
    for rib in 0..9 {
      corners = [(row, rib), (row, rib + 1), (row + 1, rib + 1), (row + 1, rib)]
      lightness = 60.0 - F64(rib % 2) * 9.0 - F64(row) * 1.5 + jitter(row, rib) * 3.0
      polygon(
        pen,
        corners.map(((down, around)) => on_pumpkin(down, around)),
        hsl(18.0, 95.0, lightness).css(),
      )
      outline(pen, 1.6, ink)
    }
  }
}

fn on_pumpkin(row: Int, rib: Int) -> Point {
  (latitude, longitude) = (0.4 + F64(row) * 0.39, (F64(rib) - 4.5) * 0.29)
  point(52.0 * latitude.sin() * longitude.sin(), 34.0 - 36.0 * latitude.cos())
}
