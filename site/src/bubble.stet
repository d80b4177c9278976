// What the crows' remarks and the critic's review have in common, which is this tail and the class
// `bubble` in bubble.css.
import browser
import ./rules/doodle { in_svg }
import ./rules/plane { Point }
import ./rules/tail { tail_outline }

pub view Tail(moved: Point, zoom: F64, ...svg) {
  <svg class="tail" aria-hidden="true" ...>
    <path d="M{in_svg(tail_outline(moved, zoom))}"/>
  </svg>
}
