// The critic's review bubble: when it's up, where it goes, and the opening that it shows through.
import browser
import ./bubble { Tail }
import ./paint/opening { Opening }
import ./play
import ./rules/cue { Cue }
import ./rules/festival { Festival }
import ./rules/plane { Point, origin, point }
import ./rules/tail { resting_length, root_half_width }

const corner_radius = 12.0

// The opening for the tail is this much larger than the tail, to take in its line of ink.
const tail_margin = point(2.5, 2.0)

// These are measured down from the top of the pumpkin.
const above_scorecard = -205.0
const below_pumpkin = 84.0

pub var words: Text? = none

// Crows that are still on an earlier rumor may stoop as far as the scorecard.
var is_below_pumpkin = false

var drawn_bubble: Element? = none
var drawn_tail: Element? = none

// It's up from the star until the critic lands on the bunting. An encore has none.
live is_up = (play.game.festival.critic.duty is :judging | :flying_up)
  and play.game.festival.shows.last()?.billing != :encore

pub fn overhear(cue: Cue, festival: Festival) {
  if cue is :star_awarded and festival.shows.last() is some(show) {
    @words = show.tale.script().review
    @is_below_pumpkin = festival.shows.size > 1
  }
}

pub view Review() {
  if @is_up {
    stage = play.stage
    across = stage.pumpkin().x * stage.zoom
    down = stage.pumpkin().y + (if @is_below_pumpkin { below_pumpkin } else { above_scorecard })

    <p
      class="bubble review"
      class.low={@is_below_pumpkin}
      style.left="{across}px"
      style.top="{down * stage.zoom}px"
      style.border-radius="{corner_radius}px"
      style.--beside="{across}px"
      style.--ground="{(stage.height - down) * stage.zoom}px"
      on.mount={@drawn_bubble = element}
    >
      {@words else ""}
      <Tail moved={origin} zoom={stage.zoom} on.mount={@drawn_tail = element}/>
    </p>
  }
}

// Where the bubble is on this canvas, if it's up. The page is a frame behind the game, so it may
// still have a bubble that's about to go, or not yet have one that has come.
pub fn opening_in(canvas: HTMLCanvasElement) -> Opening? {
  (body, tail) = (try @drawn_bubble, try @drawn_tail)
  if not @is_up or not body.is_connected { return none }

  (box, field) = (body.get_bounding_client_rect(), corner_of(canvas))
  Opening {
    corner: point(box.x, box.y) - field,
    size: point(box.width, box.height),
    corner_radius,
    tail_root: corner_of(tail) - field,
    tail_reach: point(root_half_width, resting_length) + tail_margin,
  }
}

fn corner_of(element: Element) -> Point {
  box = element.get_bounding_client_rect()
  point(box.x, box.y)
}
