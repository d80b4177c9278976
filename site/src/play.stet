// The page's state, and what the pointers and the clock do to it.
import ./rules/festival { Festival }
import ./rules/hand { Hand }
import ./rules/plane { Point, point }
import ./rules/stage { Stage }
import ./rules/ticks { tick_seconds }

// A hidden tab gets no frames, and shouldn't race to catch up when it's shown again.
const longest_frame_seconds = 0.25

data Grasp { pointer: Int, hand: Hand }

pub var festival = Festival()
pub var stage = Stage.fitting(1280.0, 740.0)

var grasp: Grasp? = none
var is_over_handle = false
var unspent_seconds = 0.0

pub live cursor: Literal = if @grasp is not none {
  "grabbing"
} else if @is_over_handle {
  "grab"
} else {
  "default"
}

pub fn resize(width: F64, height: F64) { @stage = Stage.fitting(width, height) }

pub fn advance(seconds: F64) {
  @unspent_seconds += min(seconds, longest_frame_seconds)
  while @unspent_seconds >= tick_seconds {
    @unspent_seconds -= tick_seconds
    @festival.tick()
  }
}

fn on_stage(event: PointerEvent) -> Point { point(event.x, event.y) / @stage.zoom }

pub fn press(event: PointerEvent) {
  if event.button != 0 or @grasp is not none { return }
  hand = Hand.grasping(@festival.scarecrow, on_stage(event) - @stage.foot()) else return
  @grasp = Grasp { pointer: event.id, hand }
  @festival.grab(hand.grip)
}

pub fn move(event: PointerEvent) {
  at = on_stage(event)
  @is_over_handle = Hand.grasping(@festival.scarecrow, at - @stage.foot()) is not none
  if @grasp is some(grasp) and grasp.pointer == event.id {
    @festival.pull_to(grasp.hand.pull(at - @stage.foot()))
  }
}

pub fn lift(event: PointerEvent) {
  if @grasp?.pointer == event.id { release_scarecrow() }
}

fn release_scarecrow() {
  @grasp = none
  @festival.let_go()
}

// A button that's let go in another window may never be reported.
task release_on_blur {
  loop {
    await Window.wait_for(["blur"])
    if @grasp is not none { release_scarecrow() }
  }
}
