// The two canvases, one for the landscape and one for all that moves, and the loop that paints
// them.
import browser
import ./gossip
import ./paint/backdrop
import ./paint/landscape { Tessera }
import ./paint/pen { Pen }
import ./paint/scene
import ./play

// A canvas's size on the page, and how many of the screen's pixels it has to each of the page's.
data Frame { width: F64 = 0.0, height: F64 = 0.0, sharpness: F64 = 0.0 }

// The speech bubbles go between the canvases, so that they never hide a performer.
pub view Field() {
  live is_judging = play.festival.critic.duty is :judging | :flying_up

  <canvas id="backdrop" aria-hidden="true"></canvas>
  <gossip.Bubbles stage={play.stage}/>
  if @is_judging { <gossip.Review stage={play.stage}/> }
  <canvas
    id="cast"
    role="img"
    aria-label="A mosaic field with a rubbery scarecrow"
    style.cursor={play.cursor}
    on.pointerdown={play.press(event)}
    on.pointermove={play.move(event)}
    on.pointerup={play.lift(event)}
    on.pointercancel={play.lift(event)}
    on.mount={await animate(element)}
  ></canvas>
}

fn animate(canvas: HTMLCanvasElement) {
  pen = canvas.get_context("2d") else return
  backdrop_pen = document.element("canvas#backdrop").get_context("2d") else return
  var fitted = Frame {}, layers = List<List<Tessera>>()
  var last_frame = await Window.next_frame()
  loop {
    frame = measure(canvas)
    if frame != fitted {
      fitted = frame
      play.resize(frame.width, frame.height)
      fit(pen, frame)
      fit(backdrop_pen, frame)
      layers = landscape.lay_out(play.stage)
      backdrop.paint(backdrop_pen, layers)
    }

    pen.clear_rect(0, 0, play.stage.width, play.stage.height)
    backdrop.paint_glitter(pen, layers, last_frame / 1000.0)
    scene.paint(pen, play.stage, play.festival)

    now = await Window.next_frame()
    play.advance((now - last_frame) / 1000.0)
    last_frame = now
  }
}

fn measure(canvas: HTMLCanvasElement) -> Frame {
  sharpness = min(window.device_pixel_ratio, 2.0)
  Frame { width: F64(canvas.client_width), height: F64(canvas.client_height), sharpness }
}

// Sizes the pen's canvas, and sets the pen to draw in the stage's units.
fn fit(pen: Pen, frame: Frame) {
  pen.canvas.width = (frame.width * frame.sharpness).to_int_clamped(1, 16384)
  pen.canvas.height = (frame.height * frame.sharpness).to_int_clamped(1, 16384)
  pen.scale(play.stage.zoom * frame.sharpness, play.stage.zoom * frame.sharpness)
  pen.line_cap = :round
  pen.line_join = :round
}
