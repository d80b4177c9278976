// The review lies behind the canvas, so that it can't hide a performer. It shows through an opening
// that's cut in the crowd and the scenery.
import browser
import ../rules/plane { Point, point }
import ./pen { Pen, ink, polygon }

// This is in the page's pixels. `tail_root` is the middle of the tail's root, and `tail_reach` is
// how far the tail goes from there, to each side and along.
pub data Opening {
  corner: Point,
  size: Point,
  corner_radius: F64,
  tail_root: Point,
  tail_reach: Point,
}

pub fn Opening.cut(self, pen: Pen, zoom: F64) {
  pen.save()
  pen.scale(1.0 / zoom, 1.0 / zoom)
  pen.global_composite_operation = :destination_out

  // Half of this diamond is inside the bubble, whichever way the tail points.
  (root, across, down) = (@tail_root, point(@tail_reach.x, 0.0), point(0.0, @tail_reach.y))
  polygon(pen, [root - across, root - down, root + across, root + down], ink)
  pen.begin_path()
  pen.round_rect(@corner.x, @corner.y, @size.x, @size.y, @corner_radius)
  pen.fill()
  pen.restore()
}
