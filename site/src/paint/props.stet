// The things that critics sit on and hold up.
import browser
import ../rules/chance { jitter }
import ../rules/plane { Point, point }
import ./pen { Pen, cream, cutout, gold, hsl, ink, line, outline, oval, polygon, shadow, star }

// One star out of five. The origin is at the bottom of its stick.
pub fn paint_scorecard(pen: Pen) {
  line(pen, [point(0.0, 0.0), point(0.0, -60.0)], 5.0, "#7a3410")
  cutout(pen, [(-80, -100), (80, -100), (80, -52), (-80, -52)], cream)
  outline(pen, 3.0, ink)
  star(pen, point(-55.0, -74.0), 5, 19.0, 0.48, gold)
  outline(pen, 2.0, ink)
  for place in 0..4 {
    star(pen, point(-20.0 + 27.0 * F64(place), -74.0), 5, 12.0, 0.48, cream)
    outline(pen, 1.3, "#a89a9a")
  }
}

// The origin is at its top.
pub fn paint_pumpkin(pen: Pen) {
  oval(pen, point(0.0, 66.0), 56.0, 10.0, shadow)
  for row in 0..6 {
    for rib in 0..9 {
      corners = [(row, rib), (row, rib + 1), (row + 1, rib + 1), (row + 1, rib)]
      lightness = 60.0 - F64(rib % 2) * 9.0 - F64(row) * 1.5 + jitter(row, rib) * 3.0
      polygon(
        pen,
        corners.map(((down, around)) => on_pumpkin(down, around)),
        hsl(18.0, 95.0, lightness).css(),
      )
      outline(pen, 1.6, ink)
    }
  }
}

fn on_pumpkin(row: Int, rib: Int) -> Point {
  (latitude, longitude) = (0.4 + F64(row) * 0.39, (F64(rib) - 4.5) * 0.29)
  point(52.0 * latitude.sin() * longitude.sin(), 34.0 - 36.0 * latitude.cos())
}
