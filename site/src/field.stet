// The two canvases, one for the landscape and one for all that moves, and the loop that paints
// them.
import browser
import ./easel { Easel, watch_for_resets }
import ./gossip
import ./play
import ./review { Review }

var is_zoomed_in = false

task follow_zoom {
  viewport = window.visual_viewport else return
  loop {
    // The scale may not come back to exactly 1.
    @is_zoomed_in = viewport.scale > 1.01
    _ = await viewport.next_resize()
  }
}

// The speech bubbles go between the canvases, so that they never hide a performer.
pub view Field() {
  live room = play.game.festival.room
  live running = play.game.festival.shows.map(show => show.start)

  <canvas id="backdrop" aria-hidden="true"></canvas>
  <gossip.Bubbles stage={play.stage} room={@room} running={@running}/>
  <Review/>
  <canvas
    id="cast"
    role="img"
    aria-label="A rubbery scarecrow in a mosaic field, below a line of bunting with crows on it"
    class.zoomed-in={@is_zoomed_in}
    style.cursor={play.cursor}
    on.pointerdown={play.press(event)}
    on.pointermove={play.move(event)}
    on.pointerup={play.lift(event)}
    on.pointercancel={play.lift(event)}
    on.contextmenu={play.yield_to_menu(event)}
    on.mount={await animate(element)}
  ></canvas>
}

fn animate(canvas: HTMLCanvasElement) {
  pen = canvas.get_context("2d") else return
  backdrop_pen = document.element("canvas#backdrop").get_context("2d") else return
  watch_for_resets([canvas, backdrop_pen.canvas])

  var last_frame = await Window.next_frame()
  var easel = Easel(pen, backdrop_pen)
  loop {
    easel.paint()
    now = await Window.next_frame()
    play.advance((now - last_frame) / 1000.0)
    last_frame = now
    easel.refit_if_needed(now)
  }
}
