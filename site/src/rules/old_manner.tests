// These answers are in people's saved books, so they stay as they are when today's rule changes.
import ./plane { heading, origin, point }
import ./pose { Pose }

fn old_manner_along(places: [Point]) -> Manner {
  poses = places.map(at => Pose { head: Offset.nearest(at) })
  old_manner_of(Fling { grip: :hat, poses, windup: poses.size })
}

fn old_manner_at(x: Int, y: Int) -> Manner { old_manner_along([point(F64(x), F64(y))]) }

test old_manner_at {
  109, 0    => :twitch
  110, 0    => :lash
  0, -109   => :twitch
  0, -110   => :boing
  150, -150 => :lash
  150, -151 => :boing
  0, 219    => :droop
  0, 220    => :lash
  90, 60    => :twitch
  90, 61    => :droop
}

// A walk that turns by the same angle after each stride.
fn old_manner_of_walk(stride: Int, degrees: Int, turns: Int) -> Manner {
  var places: List<Point> = [origin]
  for turn in 0..=turns {
    places.push(places[turn] + heading(F64(turn * degrees).to_radians()) * F64(stride))
  }

  old_manner_along(places)
}

test old_manner_of_walk {
  27, 180, 3 => :twitch
  28, 180, 2 => :twitch
  28, 180, 3 => :shake
  500, 80, 4 => :spin
  500, 82, 4 => :shake
  500, 53, 5 => :lash
  500, 55, 5 => :spin
}
