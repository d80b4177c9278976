// Helpers for the page's tests. In this window a pixel is a unit of the stage, and the foot of the
// scarecrow's post is at (640, 788).
import test_tabs { BrowserTab, TestColor, css, open_blank_tab, wait }
import ./rules/gestures { fling_of }
import ./rules/keepsake { key_of, text_of }
import ./rules/plane { Point }
import ./rules/stunt { Stunt }
import ./rules/verdicts { Tale }

pub fn open_field() -> BrowserTab { open_field_with([]) }

// These cuttings have been saved already, each from its button's fling.
pub fn open_field_with(tales: [Tale]) -> BrowserTab {
  tab = open_blank_tab()
  for tale in tales {
    stunt = Stunt.from_name(tale.manner.name) else panic("each stunt is named for its kind")
    tab.store(:local, key_of(tale), text_of(fling_of(stunt)))
  }

  tab.visit("/")
  tab.resize(1280, 920)
  tab.set_frame_rate(5)
  wait(600ms)
  tab
}

pub fn reload(tab: BrowserTab) {
  tab.reload()
  tab.set_frame_rate(5)
  wait(600ms)
}

pub fn color_at(tab: BrowserTab, x: F64, y: F64) -> TestColor { tab.color_at(css("#cast"), x, y) }

// Whether something solid is painted in front of the backdrop.
pub fn is_painted(tab: BrowserTab, x: F64, y: F64) -> Bool { color_at(tab, x, y).a == 255 }

pub fn press_at(tab: BrowserTab, x: F64, y: F64) {
  tab.point_at(css("#cast"), x, y)
  tab.pointer_down()
}

pub fn drag_to(tab: BrowserTab, x: F64, y: F64) {
  tab.point_at(css("#cast"), x, y)
  wait(600ms)
}

// Apart from thin outlines, nothing else that's painted is this dark and this blue.
pub fn is_crow(tab: BrowserTab, x: F64, y: F64) -> Bool {
  color = color_at(tab, x, y)
  color.a == 255 and color.r < 80 and color.b > color.r
}

// Pulls the tip of his hat this far, and lets go.
pub fn fling(tab: BrowserTab, x: F64, y: F64) {
  press_at(tab, 640.0, 356.0)
  drag_to(tab, 640.0 + x, 356.0 + y)
  tab.pointer_up()
}

// Takes the tip of his hat along a path that has a point for each tick, and lets go.
pub fn drag_along(tab: BrowserTab, path: [Point]) {
  tab.set_frame_rate(20)
  press_at(tab, 640.0, 356.0)
  for tick in 5..path.size by 6 {
    tab.point_at(css("#cast"), 640.0 + path[tick].x, 356.0 + path[tick].y)
    wait(50ms)
  }

  tab.pointer_up()
  tab.set_frame_rate(5)
}

pub fn open_book(tab: BrowserTab) { tab.click(css(".scrapbook")) }

// What the Scrapbook button says, such as "3 of 17".
pub fn count_of(tab: BrowserTab) -> Text { tab.texts(css(".scrapbook small")).join("") }

pub fn reviews_in_book(tab: BrowserTab) -> List<Text> {
  open_book(tab)
  reviews = tab.texts(css(".cutting h4"))
  tab.click("Close")
  reviews
}

// Presses a fling's button, and waits until the last crow has spoken.
pub fn finish(tab: BrowserTab, stunt: Str) {
  tab.press_in(stunt, "enter")
  wait(15s)
}

pub fn punch_line(tab: BrowserTab) -> Text { tab.texts(css(".rank-5")).join("") }

pub fn sketches(tab: BrowserTab) -> List<Text?> {
  List.filled_by(6, rank => tab.attribute(css(".rank-{rank} polyline"), "points"))
}

pub fn ask_for_encore(tab: BrowserTab, tale: Tale) {
  open_book(tab)
  tab.click("Encore: {tale.script().review}")
}
