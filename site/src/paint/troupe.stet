// Paints the crows on the bunting, the first of which is the critic.
import browser
import ../rules/festival { Act, Festival }
import ../rules/perch { perch_knots }
import ../rules/plane { Point, direction, point }
import ../rules/rumor { cast_size }
import ../rules/skeleton { Limb }
import ../rules/stage { Stage }
import ../rules/ticks { in_seconds }
import ./acting { in_character, wake }
import ./crow { Puppet }
import ./face { Face }
import ./pen { Pen, gold, placed, square }
import ./props

const raised_wing = crow.spread_wing(1.0, 0.7)

pub fn paint_onlookers(pen: Pen, stage: Stage, festival: Festival) {
  if festival.critic.duty == :judging { paint_scorecard(pen, stage, festival.critic.elapsed) }
  for rank in 0..cast_size {
    if festival.show_of(rank) is not none { continue }
    paint_crow(pen, stage, festival, rank, idle_puppet(stage, festival, rank))
  }
}

// Performers go in front of whoever they flail across, even the scarecrow.
pub fn paint_performers(pen: Pen, stage: Stage, festival: Festival) {
  for rank in 0..cast_size {
    if festival.act_of(rank) is some(act) { paint_performer(pen, stage, festival, rank, act) }
  }
}

// The card springs up in the critic's right wing, and quivers to a stop.
fn paint_scorecard(pen: Pen, stage: Stage, elapsed: Int) {
  time = in_seconds(elapsed)
  quiver = (time * 16.0).cos() * (time * -6.0).exp()
  grip = stage.pumpkin() + raised_wing.tip
  placed(pen, grip, quiver, 1.0 - quiver * 0.9, () => props.paint_scorecard(pen))
}

fn paint_performer(pen: Pen, stage: Stage, festival: Festival, rank: Int, act: Act) {
  Act { show, performance } = act
  (poses, feet) = (show.rumor.impressions[rank][..], feet_of(stage, festival, rank))
  trail = wake(poses, performance.frame, show.rumor.fling.grip, show.staging.scale)
  paint_trail(pen, trail.map(at => feet + at), performance.strength)
  paint_crow(pen, stage, festival, rank, acting_puppet(stage, festival, rank, act))
}

fn acting_puppet(stage: Stage, festival: Festival, rank: Int, act: Act) -> Puppet {
  Act { show, performance } = act
  idle = idle_puppet(stage, festival, rank)
  in_character(idle, show.rumor.impressions[rank], performance, rank, show.staging.scale)
}

// Gold tiles hang in the air behind each performer, so that one's shape can be seen in the next.
fn paint_trail(pen: Pen, trail: [Point], strength: F64) {
  for age in 1..trail.size {
    size = 11.0 * strength * (1.0 - F64(age) / F64(trail.size)).sqrt()
    axis = direction(trail[age] - trail[age - 1])
    square(pen, trail[age], axis, size, "#b4500f")
    square(pen, trail[age], axis, size * 0.8, gold)
  }
}

fn paint_crow(pen: Pen, stage: Stage, festival: Festival, rank: Int, puppet: Puppet) {
  tumble = if festival.is_away(rank) { 0.0 } else { festival.perches[rank].tumble() }
  placed(pen, feet_of(stage, festival, rank) + crow.belly, tumble, 1.0, () => {
    pen.translate(0, -crow.belly.y)
    crow.paint(pen, puppet)
  })
}

fn feet_of(stage: Stage, festival: Festival, rank: Int) -> Point {
  perch =
    stage.knot(perch_knots[rank], festival.room) + point(0.0, festival.perches[rank].dip - 2.0)
  if rank > 0 { return perch }

  // The critic swoops in from the side and from above.
  ascent = festival.critic.ascent()
  swoop = point(-260.0, -300.0) * (ascent * (1.0 - ascent))
  stage.pumpkin().mix(perch, ascent) + swoop
}

fn idle_puppet(stage: Stage, festival: Festival, rank: Int) -> Puppet {
  time = in_seconds(festival.now) + F64(rank + 1) * 1.37
  gaze = direction(center_of_attention(stage, festival, rank) - feet_of(stage, festival, rank))
  var puppet = Puppet { face: Face { side: if gaze.x < 0.0 { -1.0 } else { 1.0 }, gaze, time } }
  puppet.neck.tip += gaze * 4.0 + point(0.0, (time * 1.9).sin() * 1.5)
  if time.floor_mod(4.3) < 0.14 { puppet.face.eyelids = 1.0 }
  if rank == 0 { puppet.face.hat = :monocle }

  if festival.is_away(rank) {
    if festival.critic.ascent() > 0.0 { puppet.flap(time) }
    if festival.critic.duty == :judging { puppet.right = raised_wing }
  } else if festival.perches[rank].toss is not none {
    puppet.flap(time)
    puppet.face = Face { ..puppet.face, gape: 1.0, eyelids: 0.0 }
  } else if festival.ceremony_age() is not none {
    // They dress for the occasion, and salute him.
    puppet.face.hat = :top_hat
    puppet.left = crow.spread_wing(-1.0, 0.7)
    puppet.right = raised_wing
  }

  puppet
}

// A crow watches the nearest performer before it, or else one after it, or else the scarecrow.
fn center_of_attention(stage: Stage, festival: Festival, rank: Int) -> Point {
  hat = stage.foot() + festival.scarecrow.position(Limb.spine.tip())
  if festival.is_away(rank) { return hat }
  for distance in 1..cast_size {
    other = (rank - distance).floor_mod(cast_size)
    if festival.show_of(other) is not none { return feet_of(stage, festival, other) }
  }

  hat
}
