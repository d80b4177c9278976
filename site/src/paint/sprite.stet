// A drawing that's made once and then stamped many times, which is much quicker than redrawing it.
import browser
import ../rules/plane { Point }
import ./pen { Pen, prepare }

// `corner` is its top left, measured from the drawing's origin.
pub type Sprite { canvas: HTMLCanvasElement, corner: Point, size: Point }

// `density` is how many of the screen's pixels there are to a unit.
pub fn Sprite.new(corner: Point, size: Point, density: F64, draw: fn(Pen)) -> Sprite {
  canvas = document.create_element("canvas")
  canvas.width = (size.x * density).to_int_clamped(1, 4096)
  canvas.height = (size.y * density).to_int_clamped(1, 4096)
  if canvas.get_context("2d") is some(pen) {
    prepare(pen, density, corner)
    draw(pen)
  }

  Sprite { canvas, corner, size }
}

pub fn Sprite.stamp(self, pen: Pen, at: Point) {
  pen.draw_image(@canvas, at.x + @corner.x, at.y + @corner.y, @size.x, @size.y)
}
