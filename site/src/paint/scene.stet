// Paints everything that moves, from back to front.
import browser
import ../rules/festival { Festival }
import ../rules/stage { Stage }
import ../rules/ticks { in_seconds }
import ./figure
import ./flags
import ./pen { Pen, placed }

pub fn paint(pen: Pen, stage: Stage, festival: Festival) {
  time = in_seconds(festival.now)
  flags.paint(pen, stage, festival.bunting, time)
  placed(pen, stage.foot(), 0.0, 1.0, () => figure.paint(pen, festival.scarecrow, time))
}
