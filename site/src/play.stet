// The page's state, and what the pointers and the clock do to it.
import ./gossip
import ./rules/bunting { Pluck, last_knot }
import ./rules/cue { Happening }
import ./rules/festival { Festival }
import ./rules/hand { Hand }
import ./rules/plane { Point, origin, point }
import ./rules/puppeteer { Puppeteer }
import ./rules/score
import ./rules/stage { Stage }
import ./rules/stunt { Stunt }
import ./rules/ticks { second, tick_seconds }
import ./sound

// A hidden tab gets no frames, and shouldn't race to catch up when it's shown again.
const longest_frame_seconds = 0.25

pub var festival = Festival()
pub var recent = List<Happening>()

var puppeteer = Puppeteer()
var grasping_pointer: Int? = none
var plucking_pointer: Int? = none
var plucking_at = origin
var is_over_handle = false
var unspent_seconds = 0.0

pub live stage = @festival.stage

pub live cursor: Literal = if @grasping_pointer is not none or @plucking_pointer is not none {
  "grabbing"
} else if @is_over_handle {
  "grab"
} else {
  "default"
}

pub fn resize(width: F64, height: F64) { @festival.move_to(Stage.fitting(width, height)) }

pub fn advance(seconds: F64) {
  @unspent_seconds += min(seconds, longest_frame_seconds)
  while @unspent_seconds >= tick_seconds {
    @unspent_seconds -= tick_seconds
    tick()
  }

  too_old = @festival.now - 4 * second
  @recent.retain(happening => happening.at > too_old)
}

fn tick() {
  @puppeteer.advance_stunt(edit @festival)
  if @plucking_pointer is not none { hold_bunting() }
  stretch = @festival.scarecrow.stretch()
  @festival.tick()
  if score.creak(stretch, @festival.scarecrow.stretch()) is some(note) { sound.play(note) }
  for cue in @festival.take_cues() {
    gossip.overhear(cue, @festival)
    for note in score.notes_for(cue, @festival) { sound.play(note) }
    @recent.push(Happening { cue, at: @festival.now })
  }
}

pub fn start_stunt(stunt: Stunt) { @puppeteer.start_stunt(edit @festival, stunt) }

pub action pluck() {
  skip if running

  if @plucking_pointer is not none { return }
  @festival.hold_bunting(Pluck { knot: last_knot / 2, dip: 120.0 })
  await sleep(300ms)
  if @plucking_pointer is none { @festival.release_bunting() }
}

fn on_stage(event: PointerEvent) -> Point { point(event.x, event.y) / @stage.zoom }

fn hand_at(at: Point) -> Hand? { Hand.grasping(@festival.scarecrow, at - @stage.foot()) }

fn is_on_bunting(at: Point) -> Bool { @stage.is_on_bunting(@festival.bunting, @festival.room, at) }

// This is done at every tick too, since the bunting can be hauled from under a pointer that's
// still.
fn hold_bunting() {
  @festival.hold_bunting(@stage.pluck_at(@plucking_at, @festival.room))
}

// One pointer at a time can hold the scarecrow, while another holds the bunting.
pub fn press(event: PointerEvent) {
  if event.button != 0 { return }
  at = on_stage(event)
  if @grasping_pointer is none and hand_at(at) is some(hand) {
    @grasping_pointer = event.id
    @puppeteer.press(edit @festival, hand)
  } else if @plucking_pointer is none and is_on_bunting(at) {
    @plucking_pointer = event.id
  }

  move(event)
}

pub fn move(event: PointerEvent) {
  at = on_stage(event)
  @is_over_handle = hand_at(at) is not none or is_on_bunting(at)
  if @plucking_pointer == event.id {
    @plucking_at = at
    hold_bunting()
  }

  if @grasping_pointer == event.id { @puppeteer.move(edit @festival, at - @stage.foot()) }
}

pub fn lift(event: PointerEvent) {
  if @grasping_pointer == event.id { release_scarecrow() }
  if @plucking_pointer == event.id { release_bunting() }
}

fn release_scarecrow() {
  @grasping_pointer = none
  @puppeteer.lift(edit @festival)
}

fn release_bunting() {
  if @plucking_pointer.take() is not none { @festival.release_bunting() }
}

// A button that's let go in another window may never be reported.
task release_on_blur {
  loop {
    await Window.wait_for(["blur"])
    release_scarecrow()
    release_bunting()
  }
}
