// What only shows before the first review: the title, and rings round the places to grab.
import browser
import ../rules/chance { jitter, scatter }
import ../rules/festival { Festival }
import ../rules/plane { Point, heading, point }
import ../rules/skeleton { Grip }
import ../rules/stage { Stage }
import ../rules/ticks { in_seconds }
import ./pen { Pen, cream, disc, gold, ink, outline, square }

const first_words = """
    ##### #  # ####    ##  #   # ####    *** *****  **  ***
      #   #  # #      #  # ##  # #      *      *   *  * *  *
      #   #### ###    #  # # # # ###     **    *   **** ***
      #   #  # #      #  # #  ## #         *   *   *  * * *
      #   #  # ####    ##  #   # ####   ***    *   *  * *  *
    """

const last_word = """
     ###  ###  ##  ###  ####  ### ###   ##  #   #
    #    #    #  # #  # #    #    #  # #  # #   #
     ##  #    #### ###  ###  #    ###  #  # # # #
       # #    #  # # #  #    #    # #  #  # ## ##
    ###   ### #  # #  # ####  ### #  #  ##  #   #
    """

pub fn paint_title(pen: Pen, stage: Stage, festival: Festival) {
  fallen_for = in_seconds(festival.now - (festival.opened_at else festival.now))
  if fallen_for > 3.0 { return }

  top = point(stage.width / 2.0, 27.0 + stage.spare() * 0.2)
  paint_lettering(pen, first_words, top, 8.5, fallen_for)
  paint_lettering(pen, last_word, top + point(0.0, 56.0), 14.0, fallen_for)
}

// The first review or encore knocks the title out of the sky.
fn paint_lettering(pen: Pen, pattern: Str, top: Point, size: F64, fallen_for: F64) {
  rows = pattern.lines()
  middle = F64(rows[rows.size - 1].size - 1) / 2.0
  var tiles = List<(Point, Point, Str)>()
  for row, letters in rows {
    for column, letter in letters.bytes {
      if letter == ' ' { continue }
      seed = row * 100 + column
      fall = max(0.0, fallen_for - scatter(seed, 0) * 0.7)
      drift = point(jitter(seed, 1) * 70.0, 800.0 * fall - 90.0) * fall
      center = top + point(F64(column) - middle, F64(row)) * size + drift
      axis = heading(jitter(seed, 2) * (0.1 + fall * 9.0))
      tiles.push((center, axis, if letter == '*' { gold } else { cream }))
    }
  }

  for (center, axis, _) in tiles { square(pen, center + point(0.0, 1.5), axis, size + 6.0, ink) }
  for (center, axis, color) in tiles { square(pen, center, axis, size * 0.92, color) }
}

pub fn paint_handles(pen: Pen, stage: Stage, festival: Festival, time: F64) {
  if festival.reviews > 0 or festival.scarecrow.wobble_left > 0 { return }
  for grip in Grip.all {
    center =
      stage.foot() + festival.scarecrow.position(grip.limb.tip()) - grip.limb.resting_bone() * 0.6
    disc(pen, center, 44.0 + 5.0 * (time * 4.0).sin(), "#ffffff28")
    outline(pen, 7.0, "#c2213fe0")
    outline(pen, 3.5, "#fffffff0")
  }
}
