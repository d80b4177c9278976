// The festival that springs up on the horizon as the crowd grows.
import browser
import math { pi, tau }
import ../rules/festival { Festival }
import ../rules/plane { Point, heading, origin, point }
import ../rules/stage { Stage }
import ../rules/ticks { in_seconds }
import ./pen { Color, Pen, cutout, disc, gold, hsl, ink, line, placed, red }
import ./props { paint_gold_star, paint_striped }
import ./sprite { Sprite }

const canvas_color = hsl(42.0, 90.0, 90.0)
const girder_color = "#6b3f8f"

pub type Fairground { red_tent: Sprite, blue_tent: Sprite, balloon: Sprite }

pub fn Fairground.new(density: F64) -> Fairground {
  (corner, size) = (point(-75.0, -150.0), point(150.0, 155.0))
  Fairground {
    red_tent: Sprite(corner, size, density, pen => paint_tent(pen, hsl(354.0, 80.0, 58.0))),
    blue_tent: Sprite(corner, size, density, pen => paint_tent(pen, hsl(212.0, 70.0, 56.0))),
    balloon: Sprite(corner, size, density, paint_balloon),
  }
}

pub fn Fairground.paint(self, pen: Pen, stage: Stage, festival: Festival, time: F64) {
  afloat = point((time * 0.3).sin() * 22.0, -105.0 - stage.spare() * 0.3 + (time * 0.8).sin() * 8.0)
  pitch(pen, stage, festival, 75, 0.72, () => paint_wheel(pen, time))
  pitch(pen, stage, festival, 95, -0.68, () => @balloon.stamp(pen, afloat))
  pitch(pen, stage, festival, 15, 0.45, () => @red_tent.stamp(pen, origin))
  pitch(pen, stage, festival, 35, -0.47, () => @blue_tent.stamp(pen, origin))
  pitch(pen, stage, festival, 55, -0.85, () => @red_tent.stamp(pen, origin))
}

// An attraction bounces up when this guest lands. `across` is from -1 at the left to 1 at the
// right.
fn pitch(pen: Pen, stage: Stage, festival: Festival, guest: Int, across: F64, draw: fn()) {
  landing = festival.crowd.landings.get(guest) else return
  age = in_seconds(festival.now - landing)
  if age <= 0.0 { return }
  size = (1.0 - (age * 11.0).cos() * (age * -4.0).exp()) * min(1.0, 0.3 + stage.width / 1800.0)
  placed(pen, point(stage.width * (1.0 + across) / 2.0, stage.horizon() + 2.0), 0.0, size, draw)
}

fn paint_tent(pen: Pen, stripe: Color) {
  line(pen, [point(0.0, -110.0), point(0.0, -146.0)], 2.0, ink)
  cutout(pen, [(0, -146), (24, -138), (0, -130)], gold)
  paint_striped(pen, 4, 11, stripe.lighter(-8.0), canvas_color.lighter(-8.0), on_tent_wall)
  paint_striped(pen, 5, 11, stripe, canvas_color, on_tent_roof)
  cutout(pen, [(-15, 0), (0, -46), (15, 0)], girder_color)
}

fn on_tent_wall(across: F64, down: F64) -> Point {
  point(across * (56.0 + 6.0 * down), 52.0 * (down - 1.0))
}

fn on_tent_roof(across: F64, down: F64) -> Point {
  point(across * (3.0 + 67.0 * down.pow(1.6)), 68.0 * down - 118.0)
}

fn on_balloon(across: F64, down: F64) -> Point {
  latitude = 0.2 + down * 2.45
  girth = latitude.sin() * (57.0 - 18.0 * down)
  point((across * pi / 2.0).sin() * girth, -94.0 - 54.0 * latitude.cos())
}

fn paint_balloon(pen: Pen) {
  cutout(pen, [(-15, -44), (-7, -16), (7, -16), (15, -44)], "transparent")
  cutout(pen, [(-11, -20), (11, -20), (8, -4), (-8, -4)], "#a86432")
  paint_striped(pen, 9, 9, hsl(272.0, 52.0, 54.0), hsl(290.0, 55.0, 68.0), on_balloon)
  paint_gold_star(pen, point(0.0, -98.0), 28.0)
}

fn paint_wheel(pen: Pen, time: F64) {
  hub = point(0.0, -135.0)
  rim = List.filled_by(10, car => hub + heading(time * 0.25 + tau * F64(car) / 10.0) * 88.0)
  line(pen, [point(-48.0, 0.0), hub, point(48.0, 0.0)], 6.0, girder_color)
  line(pen, rim + [rim[0]], 4.0, girder_color)
  for car, pivot in rim {
    line(pen, [hub, pivot], 2.0, girder_color)
    placed(pen, pivot, 0.0, 1.0, () => paint_car(pen, if car % 2 == 0 { red } else { "#1fc1a1" }))
  }

  paint_gold_star(pen, hub, 19.0)
}

// Each car has a very small crow in it.
fn paint_car(pen: Pen, color: Str) {
  cutout(pen, [(-3, -2), (-15, 3), (-3, 5)], gold)
  disc(pen, point(0.0, 2.0), 7.0, ink)
  disc(pen, point(-2.0, 0.0), 2.0, "white")
  cutout(pen, [(-14, 8), (14, 8), (9, 21), (-9, 21)], color)
}
