// The review lies behind the canvas, so that it can't hide a performer. It shows through an opening
// that's cut in the crowd and the scenery.
import browser
import ../rules/plane { Point, point }
import ./pen { Pen, ink, polygon }

// These match the bubble's style, in pixels.
pub const corner_radius = 12.0
const tail_half_width = 9.5
const tail_length = 13.0

// This is in the page's pixels. `tail` is the middle of the tail's root.
pub data Opening { corner: Point, size: Point, tail: Point }

pub fn Opening.cut(self, pen: Pen, zoom: F64) {
  pen.save()
  pen.scale(1.0 / zoom, 1.0 / zoom)
  pen.global_composite_operation = :destination_out

  // Half of this diamond is inside the bubble, whichever way the tail points.
  (across, down) = (point(tail_half_width, 0.0), point(0.0, tail_length))
  polygon(pen, [@tail - across, @tail - down, @tail + across, @tail + down], ink)
  pen.begin_path()
  pen.round_rect(@corner.x, @corner.y, @size.x, @size.y, corner_radius)
  pen.fill()
  pen.restore()
}
