// The crows' speech bubbles. They stay up, so that a whole rumor can be read from left to right.
import ./bubble { Tail }
import ./rules/cue { Cue }
import ./rules/doodle { doodle_of, in_svg }
import ./rules/festival { Festival }
import ./rules/perch { perch_knots }
import ./rules/rumor { cast_size }
import ./rules/stage { Room, Stage }

// A show is known by the tick at which it starts. `doodle` is the points of an SVG polyline.
data Remark { show: Int, line: Text, doodle: Text }

var remarks: List<Remark?> = List.filled(cast_size, none)

pub fn overhear(cue: Cue, festival: Festival) {
  if cue is :turn_began(rank) and festival.show_of(rank) is some(show) {
    doodle = in_svg(doodle_of(show.rumor, rank))
    @remarks[rank] = Remark { show: show.start, line: show.tale.script().lines[rank], doodle }
  }
}

// A remark is old news once its show is over, if a newer rumor has begun.
pub view Bubbles(stage: Stage, room: Room, running: [Int]) {
  <ol class="gossip" aria-label="What the crows are saying">
    for rank, said in @remarks key rank {
      remark = said else continue
      is_stale = not running.has(remark.show) and @remarks[0]?.show != remark.show
      <Bubble
        key={remark.show}
        remark={remark}
        rank={rank}
        stage={stage}
        room={room}
        is_stale={is_stale}
      />
    }
  </ol>
}

// Bubbles would overlap if they huddled as the crows do, so only their tails follow.
view Bubble(remark: Remark, rank: Int, stage: Stage, room: Room, is_stale: Bool) {
  perch = stage.knot(perch_knots[rank], Room {})
  moved = (stage.knot(perch_knots[rank], room) - perch) * stage.zoom
  sky = (perch.y - 128.0) * stage.zoom

  <li
    class="bubble rank-{rank}"
    class.stale={is_stale}
    style.left="{perch.x * stage.zoom}px"
    style.top="{sky}px"
    style.--sky="{sky}px"
  >
    <svg class="sketch" viewBox="-56 -56 112 112" aria-hidden="true">
      <polyline points={remark.doodle}/>
    </svg>
    <span>{remark.line}</span>
    <Tail moved={moved} zoom={stage.zoom}/>
  </li>
}
