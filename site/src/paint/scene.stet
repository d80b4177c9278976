// Paints everything that moves, from back to front.
import browser
import ../rules/festival { Festival }
import ../rules/stage { Stage }
import ../rules/ticks { in_seconds }
import ./figure
import ./flags
import ./pen { Pen, placed }
import ./props
import ./troupe

pub fn paint(pen: Pen, stage: Stage, festival: Festival) {
  time = in_seconds(festival.now)
  flags.paint(pen, stage, festival.bunting, time)
  placed(pen, stage.pumpkin(), 0.0, 1.0, () => props.paint_pumpkin(pen))
  troupe.paint(pen, stage, festival)
  placed(pen, stage.foot(), 0.0, 1.0, () => figure.paint(pen, festival.scarecrow, time))
}
