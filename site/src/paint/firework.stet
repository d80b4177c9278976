// Even the firework awards him a single star.
import browser
import math { tau }
import ../rules/chance { jitter }
import ../rules/plane { Point, heading, point }
import ../rules/stage { Stage }
import ./pen { Pen, gold, ink, red, square, star }

const climb_seconds = 0.6
const sparks_per_edge = 5

pub fn paint(pen: Pen, stage: Stage, seed: Int, age: F64) {
  launch = point(stage.width * (0.5 + 0.27 * jitter(seed, 0).sign()), stage.horizon())
  summit = launch - point(0.0, 165.0 + stage.spare() * 0.25)
  if age < climb_seconds {
    star(pen, launch.mix(summit, (age / climb_seconds).sqrt()), 4, 16.0, 0.3, "white")
  } else {
    paint_burst(pen, summit, 1.0, red, age - climb_seconds)
    paint_burst(pen, summit, 0.62, gold, age - climb_seconds)
  }
}

fn paint_burst(pen: Pen, center: Point, scale: F64, color: Str, age: F64) {
  radius = 125.0 * scale * (1.0 - (age * -6.0).exp())
  size = 13.0 * scale * min(1.0, 2.6 - age)
  if size <= 0.0 { return }

  fallen = max(0.0, age - 1.2).powi(2) * 45.0
  for spark in 0..10 * sparks_per_edge {
    edge = spark / sparks_per_edge
    along = F64(spark % sparks_per_edge) / F64(sparks_per_edge)
    drift = point(jitter(spark, 1), 1.0 + jitter(spark, 2)) * fallen
    at = center + corner(edge).mix(corner(edge + 1), along) * radius + drift
    axis = heading(F64(spark) + age * 3.0)
    square(pen, at, axis, size, ink)
    square(pen, at, axis, size * 0.82, color)
  }
}

// The corners of a star whose radius is 1, which are tips and notches by turns.
fn corner(index: Int) -> Point {
  heading(tau * (F64(index) / 10.0 - 0.25)) * (if index % 2 == 0 { 1.0 } else { 0.46 })
}
