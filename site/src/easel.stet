// Keeps the two canvases, and the scene that's painted on them, ready for each frame.
import browser
import ./paint/pen { Pen, prepare }
import ./paint/scene { Scene }
import ./play
import ./review
import ./rules/plane { origin }

// A large, dense screen gives up some sharpness to keep its frame rate.
const most_pixels = 4_500_000.0

const resize_pause_ms = 120.0

// A canvas's size on the page, and how many of the screen's pixels it has to each of the page's.
data CanvasSize { width: F64, height: F64, sharpness: F64 }

// The size that the canvas last changed to, and the time of that frame.
data Resize { size: CanvasSize, at: F64 = 0.0 }

pub type Easel { pen: Pen, backdrop_pen: Pen, scene: Scene, fitted: CanvasSize, latest: Resize }

// A graphics reset leaves the canvases blank, with new pens, and takes the scene's sprites too.
var is_wiped = false

pub fn watch_for_resets(canvases: [HTMLCanvasElement]) {
  for canvas in canvases { canvas.on_contextrestored(_ => @is_wiped = true) }
}

// Fits the stage and both canvases to the window, and paints the backdrop.
pub fn Easel.new(pen: Pen, backdrop_pen: Pen) -> Easel {
  @is_wiped = false
  size = measure(pen.canvas)
  play.resize(size.width, size.height)
  fit(pen, size)
  fit(backdrop_pen, size)
  scene = Scene(play.stage, play.stage.zoom * size.sharpness)
  scene.paint_backdrop(backdrop_pen)
  Easel { pen, backdrop_pen, scene, fitted: size, latest: Resize { size } }
}

pub fn Easel.paint(self) {
  is_calm = Window.matches_media("(prefers-reduced-motion: reduce)")
  recent = if is_calm { [] } else { play.recent[..] }
  @scene.paint(@pen, play.game.festival, recent, review.opening_in(@pen.canvas), is_calm)
}

// Starts over after a resize or a graphics reset. `now` is the frame's time, in milliseconds.
pub fn Easel.refit_if_needed(edit self, now: F64) {
  size = measure(@pen.canvas)
  if size != @latest.size { @latest = Resize { size, at: now } }
  if easel.is_wiped or @has_settled_at_new_size(now) { self = Easel(@pen, @backdrop_pen) }
}

// Laying the mosaic is slow, so it waits until the window has stopped changing size.
fn Easel.has_settled_at_new_size(self, now: F64) -> Bool {
  @latest.size != @fitted and now - @latest.at >= resize_pause_ms
}

fn measure(canvas: HTMLCanvasElement) -> CanvasSize {
  (width, height) = (F64(canvas.client_width), F64(canvas.client_height))
  affordable = (most_pixels / max(width * height, 1.0)).sqrt().clamp(1.0, 2.0)
  CanvasSize { width, height, sharpness: min(window.device_pixel_ratio, affordable) }
}

// Sizes the pen's canvas, and sets the pen to draw in the stage's units.
fn fit(pen: Pen, size: CanvasSize) {
  pen.canvas.width = (size.width * size.sharpness).to_int_clamped(1, 16384)
  pen.canvas.height = (size.height * size.sharpness).to_int_clamped(1, 16384)
  prepare(pen, play.stage.zoom * size.sharpness, origin)
}
