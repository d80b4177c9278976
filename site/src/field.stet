// The two canvases, one for the landscape and one for all that moves, and the loop that paints
// them.
import browser
import ./gossip
import ./paint/pen { Pen, prepare }
import ./paint/scene { Scene }
import ./play
import ./review { Review }
import ./rules/plane { origin }

// A large, dense screen gives up some sharpness to keep its frame rate.
const most_pixels = 4_500_000.0

const resize_pause_ms = 120.0

// A canvas's size on the page, and how many of the screen's pixels it has to each of the page's.
data CanvasSize { width: F64, height: F64, sharpness: F64 }

// A graphics reset leaves the canvases blank, with new pens, and takes the scene's sprites too.
var is_wiped = false

var is_zoomed_in = false

task follow_zoom {
  viewport = window.visual_viewport else return
  loop {
    // The scale may not come back to exactly 1.
    @is_zoomed_in = viewport.scale > 1.01
    _ = await viewport.next_resize()
  }
}

// The speech bubbles go between the canvases, so that they never hide a performer.
pub view Field() {
  live room = play.game.festival.room
  live running = play.game.festival.shows.map(show => show.start)

  <canvas id="backdrop" aria-hidden="true"></canvas>
  <gossip.Bubbles stage={play.stage} room={@room} running={@running}/>
  <Review/>
  <canvas
    id="cast"
    role="img"
    aria-label="A rubbery scarecrow in a mosaic field, below a line of bunting with crows on it"
    class.zoomed-in={@is_zoomed_in}
    style.cursor={play.cursor}
    on.pointerdown={play.press(event)}
    on.pointermove={play.move(event)}
    on.pointerup={play.lift(event)}
    on.pointercancel={play.lift(event)}
    on.contextmenu={play.yield_to_menu(event)}
    on.mount={await animate(element)}
  ></canvas>
}

fn animate(canvas: HTMLCanvasElement) {
  pen = canvas.get_context("2d") else return
  backdrop_pen = document.element("canvas#backdrop").get_context("2d") else return
  for surface in [canvas, backdrop_pen.canvas] { surface.on_contextrestored(_ => @is_wiped = true) }

  var last_frame = await Window.next_frame()
  loop {
    @is_wiped = false
    size = measure(canvas)
    play.resize(size.width, size.height)
    fit(pen, size)
    fit(backdrop_pen, size)
    scene = Scene(play.stage, play.stage.zoom * size.sharpness)
    scene.paint_backdrop(backdrop_pen)

    // Laying the mosaic is slow, so it waits until the window has stopped changing size.
    var latest = size, resized_at = last_frame
    while not @is_wiped and (latest == size or last_frame - resized_at < resize_pause_ms) {
      paint(pen, scene)
      now = await Window.next_frame()
      play.advance((now - last_frame) / 1000.0)
      last_frame = now
      if measure(canvas) != latest { (latest, resized_at) = (measure(canvas), now) }
    }
  }
}

fn paint(pen: Pen, scene: Scene) {
  is_calm = Window.matches_media("(prefers-reduced-motion: reduce)")
  recent = if is_calm { [] } else { play.recent[..] }
  scene.paint(pen, play.game.festival, recent, review.opening_in(pen.canvas), is_calm)
}

fn measure(canvas: HTMLCanvasElement) -> CanvasSize {
  (width, height) = (F64(canvas.client_width), F64(canvas.client_height))
  affordable = (most_pixels / max(width * height, 1.0)).sqrt().clamp(1.0, 2.0)
  CanvasSize { width, height, sharpness: min(window.device_pixel_ratio, affordable) }
}

// Sizes the pen's canvas, and sets the pen to draw in the stage's units.
fn fit(pen: Pen, size: CanvasSize) {
  pen.canvas.width = (size.width * size.sharpness).to_int_clamped(1, 16384)
  pen.canvas.height = (size.height * size.sharpness).to_int_clamped(1, 16384)
  prepare(pen, play.stage.zoom * size.sharpness, origin)
}
