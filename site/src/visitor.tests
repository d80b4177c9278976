// Helpers for the page's tests. In this window a pixel is a unit of the stage, and the foot of the
// scarecrow's post is at (640, 788).
import test_tabs { BrowserTab, TestColor, css, open_tab, wait }

pub fn open_field() -> BrowserTab {
  tab = open_tab("/")
  tab.resize(1280, 920)
  tab.set_frame_rate(5)
  wait(600ms)
  tab
}

pub fn color_at(tab: BrowserTab, x: F64, y: F64) -> TestColor { tab.color_at(css("#cast"), x, y) }

// Whether something solid is painted in front of the backdrop.
pub fn is_painted(tab: BrowserTab, x: F64, y: F64) -> Bool { color_at(tab, x, y).a == 255 }

pub fn press_at(tab: BrowserTab, x: F64, y: F64) {
  tab.point_at(css("#cast"), x, y)
  tab.pointer_down()
}

pub fn drag_to(tab: BrowserTab, x: F64, y: F64) {
  tab.point_at(css("#cast"), x, y)
  wait(600ms)
}

// Apart from thin outlines, nothing else that's painted is this dark and this blue.
pub fn is_crow(tab: BrowserTab, x: F64, y: F64) -> Bool {
  color = color_at(tab, x, y)
  color.a == 255 and color.r < 80 and color.b > color.r
}

// Pulls the tip of his hat this far, and lets go.
pub fn fling(tab: BrowserTab, x: F64, y: F64) {
  press_at(tab, 640.0, 356.0)
  drag_to(tab, 640.0 + x, 356.0 + y)
  tab.pointer_up()
}

pub fn open_book(tab: BrowserTab) { tab.click(css(".scrapbook")) }

// What the Scrapbook button says, such as "3 of 17".
pub fn count_of(tab: BrowserTab) -> Text { tab.texts(css(".scrapbook small")).join("") }
