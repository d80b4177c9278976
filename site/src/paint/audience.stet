// Paints the crowd. Its crows are stamped from sprites, but for their rubbery necks and wings.
import browser
import math { pi }
import ../rules/chance { jitter, pick }
import ../rules/crowd { Crowd }
import ../rules/festival { Festival }
import ../rules/placards { Placard, placards_on, slogans, stick_for, widest_sway }
import ../rules/plane { origin, point }
import ../rules/seating { Seat, seats_on }
import ../rules/stage { Stage }
import ../rules/staging { miniature }
import ../rules/ticks { in_seconds, second }
import ./acting { in_character }
import ./crow { Puppet }
import ./face { Face, Hat }
import ./pen { Pen, placed }
import ./props
import ./sprite { Sprite }

const hats: List<Hat> = [:bare, :bare, :beret, :top_hat, :party_hat, :boater]

pub type Audience {
  seats: List<Seat>,
  placards: Map<Int, Placard>,
  trunk: Sprite,
  heads: List<Sprite>,
  star_card: Sprite,
  signs: List<Sprite>,
}

const standing = Puppet { face: Face { side: 1.0, gaze: point(0.8, 0.0) } }

pub fn Audience.new(stage: Stage, density: F64) -> Audience {
  seats = seats_on(stage)
  Audience {
    seats,
    placards: placards_on(stage, seats),
    trunk: trunk_sprite(density),
    heads: hats.map(hat => head_sprite(Face { ..standing.face, hat }, density)),
    star_card: Sprite(point(-28.0, -112.0), point(56.0, 116.0), density, props.paint_star_card),
    signs: slogans.map(slogan => sign_sprite(slogan, density)),
  }
}

fn trunk_sprite(density: F64) -> Sprite {
  Sprite(point(-52.0, -68.0), point(90.0, 76.0), density, pen => crow.paint_trunk(pen, standing))
}

fn head_sprite(look: Face, density: F64) -> Sprite {
  Sprite(point(-30.0, -54.0), point(76.0, 78.0), density, pen => face.paint(pen, look))
}

fn sign_sprite(slogan: Str, density: F64) -> Sprite {
  Sprite(point(-90.0, -125.0), point(180.0, 130.0), density, pen => props.paint_sign(pen, slogan))
}

pub fn Audience.paint(self, pen: Pen, stage: Stage, festival: Festival) {
  for seat in @seats {
    if seat.guest >= festival.crowd.landings.size { continue }
    flight_left = festival.crowd.flight_left(seat.guest, festival.now)
    if flight_left > 1.0 { continue }

    // Each guest glides in from beyond the nearer edge.
    side = seat.side(stage)
    glide = point(-side * (stage.width / 2.0 + 90.0), -380.0 * (flight_left * pi / 2.0).sin())
    feet = seat.feet + point(glide.x * flight_left.powi(2), glide.y)

    // Whatever the crowd does spreads across it from the right, where the last crow is.
    delay = ((1.0 - seat.feet.x / stage.width) * F64(second)).to_int_clamped()
    var puppet = puppet_of(seat.guest, side, festival.crowd, festival.now - delay)
    if flight_left > 0.0 { puppet.flap(puppet.face.time) }
    placed(pen, feet, 0.0, seat.scale, () => {
      @paint_placard(pen, seat.guest, puppet.face, festival.now - delay - festival.last_award)
      @paint_guest(pen, seat.guest, puppet)
    })
  }
}

fn puppet_of(guest: Int, side: F64, crowd: Crowd, now: Int) -> Puppet {
  time = in_seconds(now) * (1.0 + 0.2 * jitter(guest, 0)) + F64(guest)
  var idle = Puppet { face: Face { side, time } }
  idle.neck.tip += point((time * 1.3).sin() * 3.0, (time * 4.0).sin() * 2.5)
  chorus = crowd.chorus else return idle
  performance = chorus.performance(0, now) else return idle
  whole = in_character(idle, chorus.rumor.impressions[0], performance, 0, miniature)

  // In a crowd there's only room to do the part that was grabbed.
  match chorus.rumor.fling.grip {
    :hat => Puppet { ..idle, neck: whole.neck }
    :left_sleeve => Puppet { ..idle, left: whole.left }
    :right_sleeve => Puppet { ..idle, right: whole.right }
  }
}

fn Audience.paint_guest(self, pen: Pen, guest: Int, puppet: Puppet) {
  crow.paint_bare_limbs(pen, puppet)
  side = puppet.face.side
  pen.scale(side, 1)
  @trunk.stamp(pen, origin)
  @heads[pick(@heads.size, guest, 1)].stamp(pen, point(puppet.neck.tip.x * side, puppet.neck.tip.y))
}

// A sign is always up, and a star seconds each one that the critic awards.
fn Audience.paint_placard(self, pen: Pen, guest: Int, holder: Face, since_award: Int) {
  (grip, sway) = (stick_for(holder.side), (holder.time * 2.2).sin() * widest_sway)
  raised = min(1.0, 6.0 * in_seconds(min(since_award, 3 * second - since_award)))
  match @placards.get(guest) else return {
    :sign(slogan) => placed(pen, grip, sway, 1.0, () => @signs[slogan].stamp(pen, origin))
    :star => if raised > 0.0 {
      placed(pen, grip, sway, raised, () => @star_card.stamp(pen, origin))
    }
  }
}
