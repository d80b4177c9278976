// The page's state, and what the pointers and the clock do to it.
import storage
import ./gossip
import ./review
import ./rules/cue { Happening }
import ./rules/game { Game }
import ./rules/keepsake
import ./rules/plane { Point, point }
import ./rules/score
import ./rules/scrapbook { Cutting }
import ./rules/stage { Stage }
import ./rules/stunt { Stunt }
import ./rules/ticks { second, tick_seconds }
import ./rules/verdicts { Tale }
import ./shelf
import ./sound

// A hidden tab gets no frames, and shouldn't race to catch up when it's shown again.
const longest_frame_seconds = 0.25

pub var game = Game()
pub var recent = List<Happening>()
pub var is_book_open = false

var is_over_handle = false
var unspent_seconds = 0.0

pub live stage = @game.festival.stage
pub live tally = "{@game.festival.book.count()} of {Tale.all.size}"

pub live cursor: Literal = if @game.is_grabbing() {
  "grabbing"
} else if @is_over_handle {
  "grab"
} else {
  "default"
}

task read_saved_book { restock() }

live other_tabs = storage.watch(keepsake.key_prefix, on.outside_change: restock())

fn restock() { @game.restock(shelf.read_book()) }

fn save(tale: Tale) {
  fling = @game.festival.book.fling_of(tale) else return
  if not shelf.keep(Cutting { tale, fling }) { restock() }
}

pub fn resize(width: F64, height: F64) {
  fitted = Stage.fitting(width, height)
  if fitted != @stage { @game.move_to(fitted) }
}

pub fn advance(seconds: F64) {
  if @is_book_open { return }
  @unspent_seconds += min(seconds, longest_frame_seconds)
  while @unspent_seconds >= tick_seconds { tick() }

  too_old = @game.festival.now - 4 * second
  @recent.retain(happening => happening.at > too_old)
}

fn tick() {
  @unspent_seconds -= tick_seconds
  stretch = @game.festival.scarecrow.stretch()
  @game.tick()
  is_held = @game.festival.scarecrow.hold is not none
  if is_held and score.creak(stretch, @game.festival.scarecrow.stretch()) is some(note) {
    sound.play(note)
  }

  for cue in @game.take_cues() {
    if cue is :pasted(tale) { save(tale) }
    gossip.overhear(cue, @game.festival)
    review.overhear(cue, @game.festival)
    for note in score.notes_for(cue, @game.festival) { sound.play(note) }
    @recent.push(Happening { cue, at: @game.festival.now })
  }
}

pub fn start_stunt(stunt: Stunt) { @game.start_stunt(stunt) }

pub action pluck() {
  skip if running

  if not @game.begin_pluck() { return }
  await sleep(300ms)
  @game.end_pluck()
}

pub fn open_book() {
  lift_all()
  @is_book_open = true
  sound.set_paused(true)
}

pub fn close_book() {
  @is_book_open = false
  sound.set_paused(false)
}

pub fn ask_for_encore(tale: Tale) {
  @game.ask_for_encore(tale)
  close_book()
}

pub fn start_afresh() {
  shelf.erase()
  restock()
}

fn on_stage(event: PointerEvent) -> Point { point(event.x, event.y) / @stage.zoom }

pub fn press(event: PointerEvent) {
  if event.button != 0 { return }
  @is_over_handle = @game.is_handle(on_stage(event))
  @game.press(event.id, on_stage(event))
}

pub fn move(event: PointerEvent) {
  @is_over_handle = @game.is_handle(on_stage(event))
  @game.move(event.id, on_stage(event))
}

pub fn lift(event: PointerEvent) {
  catch_up()
  @game.lift(event.id)
}

// The browser's menu can swallow a mouse's release. A long touch asks for the menu too, but is
// canceled if one really opens.
pub fn yield_to_menu(event: PointerEvent) {
  if not event.touch and not event.pen { lift_all() }
}

fn lift_all() {
  catch_up()
  @game.lift_all()
}

// A flick can be over before a frame has seen it. So before he's let go, he borrows the few ticks
// that he needs from the next frame.
fn catch_up() {
  while @game.is_behind_the_hand() { tick() }
}

// A button that's let go in another window may never be reported.
task release_on_blur {
  loop {
    await Window.wait_for(["blur"])
    lift_all()
  }
}
