// Puts the picture together.
import browser
import ../rules/cue { Happening }
import ../rules/festival { Festival }
import ../rules/plane { point }
import ../rules/stage { Stage }
import ../rules/ticks { in_seconds }
import ./audience { Audience }
import ./award
import ./backdrop
import ./effects
import ./fairground { Fairground }
import ./figure
import ./flags
import ./landscape { Landscape }
import ./opening { Opening }
import ./pen { Pen, placed }
import ./props
import ./sprite { Sprite }
import ./troupe
import ./welcome

// All that can be prepared once for a window, and used in every frame until it's resized.
pub type Scene {
  stage: Stage,
  landscape: Landscape,
  fairground: Fairground,
  audience: Audience,
  pumpkin: Sprite,
}

// `density` is how many of the screen's pixels there are to a unit.
pub fn Scene.new(stage: Stage, density: F64) -> Scene {
  Scene {
    stage,
    landscape: Landscape(stage),
    fairground: Fairground(density),
    audience: Audience(stage, density),
    pumpkin: Sprite(point(-60.0, -4.0), point(120.0, 84.0), density, props.paint_pumpkin),
  }
}

pub fn Scene.paint_backdrop(self, pen: Pen) { backdrop.paint(pen, @landscape) }

// Paints everything that moves, from back to front. If it's calm, the glitter and the scenery keep
// still. `review` is where the critic's bubble is, if it's up.
pub fn Scene.paint(
  self,
  pen: Pen,
  festival: Festival,
  recent: [Happening],
  review: Opening?,
  is_calm: Bool,
) {
  time = if is_calm { 0.0 } else { in_seconds(festival.now) }
  pen.clear_rect(0, 0, @stage.width, @stage.height)
  backdrop.paint_glitter(pen, @stage, @landscape, time)
  @fairground.paint(pen, @stage, festival, time)
  for happening in recent {
    effects.paint_behind(pen, @stage, @landscape, festival.now, happening)
  }

  welcome.paint_title(pen, @stage, festival)
  @audience.paint(pen, @stage, festival)
  @pumpkin.stamp(pen, @stage.pumpkin())
  award.paint_spotlight(pen, @stage, festival, is_calm)
  flags.paint(pen, @stage, festival.bunting, festival.room, time)
  troupe.paint_onlookers(pen, @stage, festival)
  placed(pen, @stage.foot(), 0.0, 1.0, () => figure.paint(pen, festival.scarecrow, time))
  award.paint_medal(pen, @stage, festival, is_calm)
  award.paint_citation(pen, @stage, festival, time, is_calm)
  if review is some(opening) { opening.cut(pen, @stage.zoom) }
  troupe.paint_performers(pen, @stage, festival)
  welcome.paint_handles(pen, @stage, festival, time)
  for happening in recent { effects.paint_in_front(pen, @stage, festival, happening) }
}
