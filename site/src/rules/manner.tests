import ./gestures { figures_of_eight, fling_along, fling_of, round_oval, straight_to }
import ./plane { heading, point }
import ./skeleton { Grip }
import ./stunt { Stunt }

fn manner_of_pull(grip: Grip, x: F64, y: F64) -> Manner {
  manner_of(fling_along(grip, straight_to(point(x, y))))
}

expect manner_of_pull(:hat, 10.0, 40.0) == :droop
expect manner_of_pull(:left_sleeve, -60.0, 200.0) == :droop
expect manner_of_pull(:hat, 50.0, -10.0) == :twitch
expect manner_of_pull(:hat, 40.0, -300.0) == :boing
expect manner_of_pull(:hat, -600.0, 150.0) == :lash
expect manner_of_pull(:right_sleeve, 400.0, -100.0) == :wave

test "a haul to the far corner of the field is no droop" {
  expect manner_of_pull(:hat, 560.0, 400.0) == :lash
  expect manner_of_pull(:right_sleeve, 400.0, 280.0) == :wave
}

type PullLength = Int where 20 <= it <= 1200
type Slant = Int where -50 <= it <= 50

test "a downward pull is a droop if it's under 220, and otherwise a lash or a wave" (
  grip: Grip,
  drawn_length: PullLength,
  degrees_from_down: Slant,
) {
  // Poses are rounded, so a pull of just 220 could go either way.
  for length in [219, 221, drawn_length].filter(length => length != 220) {
    end = heading(F64(90 + degrees_from_down).to_radians()) * F64(length)
    expected: Manner = if length < 220 { :droop } else if grip == :hat { :lash } else { :wave }
    expect manner_of(fling_along(grip, straight_to(end) + List.filled(30, end))) == expected
  }
}

test "each stunt is taken for what it's called" (stunt: Stunt) {
  expect manner_of(fling_of(stunt)).name == stunt.name
}

test "every kind of fling has a stunt, so that a keyboard can make it" (manner: Manner) {
  expect Stunt.all.any(stunt => manner_of(fling_of(stunt)) == manner)
}

test "a circle is a spin, whatever its size or direction, even off to one side" {
  (radius, speed) = (each(60.0, 300.0), each(-0.08, 0.08))
  circle = List.filled_by(100, tick => point(300.0, 0.0) + heading(F64(tick) * speed) * radius)
  expect manner_of(fling_along(:hat, straight_to(circle[0]) + circle)) == :spin
}

test "to and fro is a shake" {
  path = List.filled_by(160, tick => point(200.0 * (F64(tick) * 0.1).sin(), F64(tick) * 0.2))
  expect manner_of(fling_along(:hat, path)) == :shake
}

test "a trembling hand doesn't turn a lash into a shake or a spin" {
  path = List.filled_by(300, tick => point(F64(tick) * 2.0, 0.0) + heading(F64(tick)) * 6.0)
  expect manner_of(fling_along(:hat, path)) == :lash
}

test "a spin is still a spin after a trembling hand has held him for four seconds" {
  spin = List.filled_by(190, tick => Stunt.spin.pull(tick + 1))
  held = List.filled_by(480, tick => spin[189] + point(F64(tick / 24 % 2), 0.0))
  expect manner_of(fling_along(:hat, spin + held)) == :spin
}

test "a whirl is a spin, even if it goes back the other way" {
  path = each(
    round_oval(200.0, 200.0, [2, -2]),
    round_oval(200.0, 200.0, [3, -3]),
    round_oval(400.0, 400.0, [2, -2]),
    round_oval(400.0, 200.0, [4]),
    figures_of_eight(3),
  )

  expect manner_of(fling_along(:hat, path)) == :spin
}

test "a flat loop is a shake, lying, upright or slanted" {
  (width, height) = each((400.0, 40.0), (400.0, 80.0), (200.0, 20.0))
  slant = heading(each(0.0, 90.0, 45.0, -30.0).to_radians())
  path = round_oval(width, height, [4]).map(at => at.rotate(slant))
  expect manner_of(fling_along(:hat, path)) == :shake
}
