import math { tau }
import ./gestures { figures_of_eight, fling_along, fling_of, record, round_oval, straight_to }
import ./plane { heading, point }
import ./skeleton { Grip }
import ./stunt { Stunt }

fn manner_of_pull(grip: Grip, x: F64, y: F64) -> Manner {
  manner_of(fling_along(grip, straight_to(point(x, y))))
}

expect manner_of_pull(:hat, 10.0, 40.0) == :droop
expect manner_of_pull(:left_sleeve, -60.0, 200.0) == :droop
expect manner_of_pull(:hat, 50.0, -10.0) == :twitch
expect manner_of_pull(:hat, 40.0, -300.0) == :boing
expect manner_of_pull(:hat, -600.0, 150.0) == :lash
expect manner_of_pull(:right_sleeve, 400.0, -100.0) == :wave

test "a haul to the far corner of the field is no droop" {
  expect manner_of_pull(:hat, 560.0, 400.0) == :lash
  expect manner_of_pull(:right_sleeve, 400.0, 280.0) == :wave
}

type PullLength = Int where 20 <= it <= 1200
type Slant = Int where -50 <= it <= 50

test "a downward pull is a droop if it's under 220, and otherwise a lash or a wave" (
  grip: Grip,
  drawn_length: PullLength,
  degrees_from_down: Slant,
) {
  // Poses are rounded, so a pull of just 220 could go either way.
  for length in [219, 221, drawn_length].filter(length => length != 220) {
    end = heading(F64(90 + degrees_from_down).to_radians()) * F64(length)
    expected: Manner = if length < 220 { :droop } else if grip == :hat { :lash } else { :wave }
    expect manner_of(fling_along(grip, straight_to(end) + List.filled(30, end))) == expected
  }
}

test "each stunt is taken for what it's called" (stunt: Stunt) {
  expect manner_of(fling_of(stunt)).name == stunt.name
}

test "every kind of fling has a stunt, so that a keyboard can make it" (manner: Manner) {
  expect Stunt.all.any(stunt => manner_of(fling_of(stunt)) == manner)
}

test "a circle is a spin, whatever its size or direction, even off to one side" {
  (radius, speed) = (each(60.0, 300.0), each(-0.08, 0.08))
  circle = List.filled_by(100, tick => point(300.0, 0.0) + heading(F64(tick) * speed) * radius)
  expect manner_of(fling_along(:hat, straight_to(circle[0]) + circle)) == :spin
}

test "to and fro is a shake" {
  path = List.filled_by(160, tick => point(200.0 * (F64(tick) * 0.1).sin(), F64(tick) * 0.2))
  expect manner_of(fling_along(:hat, path)) == :shake
}

test "a trembling hand doesn't turn a lash into a shake or a spin" {
  path = List.filled_by(300, tick => point(F64(tick) * 2.0, 0.0) + heading(F64(tick)) * 6.0)
  expect manner_of(fling_along(:hat, path)) == :lash
}

type Tremble = Int where 0 <= it <= 19

test "a straight pull, or none, is a plain pull, even if the hand trembles" (
  grip: Grip,
  end: (i8, i8),
  tremble: (Tremble, Tremble),
  pace: u8,
) {
  far = point(F64(end.0), F64(end.1)) * each(0.0, 1.0, 6.0)
  steady = straight_to(far) + List.filled(240, far)
  path = List.filled_by(steady.size, tick => {
    way = heading(F64(tick * pace) / 255.0)
    steady[tick] + point(way.x * F64(tremble.0), way.y * F64(tremble.1))
  })

  fling = record(grip, path) else return
  expect manner_of(fling) == manner_of_plain_pull(fling, fling.pull().map(at => at.to_point()))
}

test "a spin is still a spin after a trembling hand has held him for four seconds" {
  spin = List.filled_by(190, tick => Stunt.spin.pull(tick + 1))
  held = List.filled_by(480, tick => spin[189] + point(F64(tick / 24 % 2), 0.0))
  expect manner_of(fling_along(:hat, spin + held)) == :spin
}

test "a whirl is a spin, even if it goes back the other way" {
  path = each(
    round_oval(200.0, 200.0, [2, -2]),
    round_oval(200.0, 200.0, [3, -3]),
    round_oval(400.0, 400.0, [2, -2]),
    round_oval(400.0, 200.0, [4]),
    figures_of_eight(3),
  )

  expect manner_of(fling_along(:hat, path)) == :spin
}

test "a flat loop is a shake, lying, upright or slanted" {
  (width, height) = each((400.0, 40.0), (400.0, 80.0), (200.0, 20.0))
  slant = heading(each(0.0, 90.0, 45.0, -30.0).to_radians())
  path = round_oval(width, height, [4]).map(at => at.rotate(slant))
  expect manner_of(fling_along(:hat, path)) == :shake
}

type Outline = oval | box | diamond | arch | eight

// A point on an outline that's one unit long and one broad. The first three are loops.
fn Outline.at(self, laps: F64) -> Point {
  way = heading(tau * laps)
  match self {
    :oval => way / 2.0
    :box => way / (2.0 * way.max_abs_component())
    :diamond => way / (2.0 * (way.x.abs() + way.y.abs()))
    :arch => point(way.y / 2.0, way.y * way.y)
    :eight => point(way.y / 2.0, way.x * way.y)
  }
}

// Even half of the shortest is more than a tremble. Smaller loops have a test of their own.
type LoopLength = Int where 120 <= it <= 1200
type LapTicks = Int where 30 <= it <= 120
type Percent = Int where 0 <= it <= 100

// How a hand draws an outline: at any slant, from any place on it, and with part of an extra lap.
data Habit { length: LoopLength, lap_ticks: LapTicks, degrees: u16, start: Percent, extra: Percent }

// Whether each lap goes forward.
type Laps = List<Bool> where 2 <= it.size <= 6

// The hand sets off from home.
fn Habit.path(self, outline: Outline, breadth: F64, laps: [Bool]) -> List<Point> {
  var along = F64(@start) / 100.0, path = List<Point>()
  first = outline.at(along)
  for tick in 0..@lap_ticks * (100 * laps.size + @extra) / 100 {
    is_forward = laps[min(tick / @lap_ticks, laps.size - 1)]
    along += (if is_forward { 1.0 } else { -1.0 }) / F64(@lap_ticks)
    at = (outline.at(along) - first) * F64(@length)
    path.push(point(at.x, at.y * breadth).rotate(heading(F64(@degrees).to_radians())))
  }

  path
}

test "loops at least half as broad as they're long are a spin, whichever way each one turns" (
  grip: Grip,
  habit: Habit,
  fullness: Percent,
  laps: Laps,
) {
  (outline, breadth) = (each(Outline.oval, :box, :diamond), each(0.5, 0.5 + F64(fullness) / 200.0))
  expect manner_of(fling_along(grip, habit.path(outline, breadth, laps))) == :spin
}

test "three or more trips on a path at most a fifth as broad as it's long are a shake" (
  grip: Grip,
  habit: Habit,
  outline: Outline,
  fullness: Percent,
  more: Laps,
) {
  path = habit.path(outline, each(0.2, F64(fullness) / 500.0), [true] + more)
  expect manner_of(fling_along(grip, path)) == :shake
}

test "even small loops are told apart, and a single one is a spin only if it's round" (
  habit: Habit,
) {
  (breadth, laps) = (each(0.1, 0.2, 0.5, 1.0), each(1, 3))
  size = if laps == 1 { 1.0 } else { 55.0 / F64(habit.length) }
  path = habit.path(:oval, breadth, List.filled(laps, true)).map(at => at * size)
  manner = manner_of(fling_along(:hat, path))
  expect (manner == :spin) == (breadth >= 0.5)
  expect laps == 1 or manner is :spin | :shake
}

// Where the hand goes before the loops, where it stops after them, and how long it rests there.
data Detour { before: (i8, i8), after: (i8, i8), rest: u8 }

fn Detour.around(self, loops: [Point]) -> List<Point> {
  first = point(F64(@before.0), F64(@before.1)) * 5.0
  last = first + loops[loops.size - 1]
  stop = point(F64(@after.0), F64(@after.1)) * 5.0
  straight_to(first)
    + loops.map(at => first + at)
    + straight_to(stop - last).map(at => last + at)
    + List.filled(2 * Int(@rest), stop)
}

test "whirling or shaking him again and again is a spin or a shake, wherever the hand stops" (
  grip: Grip,
  habit: Habit,
  outline: Outline,
  fullness: Percent,
  more: Laps,
  detour: Detour,
) {
  loops = habit.path(outline, F64(fullness) / 100.0, [true] + more)
  expect manner_of(fling_along(grip, each(loops, detour.around(loops)))) is :spin | :shake
}

test "the way to the loops and away from them doesn't turn a spin into a shake, or back" (
  habit: Habit,
  laps: [Bool; 3],
  detour: Detour,
) {
  (breadth, expected) = each((0.8, Manner.spin), (0.1, Manner.shake))
  loops = Habit { ..habit, lap_ticks: 60 }.path(:oval, breadth, laps)
  expect manner_of(fling_along(:hat, detour.around(loops))) == expected
}

test "a haul is still a lash after a backswing or a small flourish" {
  before = each(straight_to(point(-200.0, 60.0)), round_oval(60.0, 30.0, [1]))
  last = before[before.size - 1]
  haul = straight_to(point(560.0, 0.0) - last).map(at => last + at)
  expect manner_of(fling_along(:hat, before + haul)) == :lash
}

test "a hand that drifts along is judged by each of its loops, and not by all that it covers" {
  (height, drift, expected) =
    each((200.0, point(3.0, 0.0), Manner.spin), (0.0, point(0.0, 0.8), Manner.shake))

  loops = round_oval(200.0, height, [5])
  path = List.filled_by(loops.size, tick => loops[tick] + drift * F64(tick))
  expect manner_of(fling_along(:hat, path)) == expected
}
