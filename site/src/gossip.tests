import test_tabs { BrowserTab, css, wait }
import ./rules/manner { Manner }
import ./rules/stunt { Stunt }
import ./rules/verdicts { tales_of }
import ./visitor { fling, open_field }

with test_tabs

// How wide and how tall one crow's doodle is.
fn doodle_size(tab: BrowserTab, rank: Int) -> (F64, F64) {
  box = tab.bounding_box(css(".rank-{rank} polyline"))
  (box.width, box.height)
}

test "a droop spreads one rumor, and a lash then spreads another over it" {
  set_time_limit(3m)
  tab = open_field()
  fling(tab, 0.0, 60.0)
  wait(6s)
  expect tab.texts(css(".gossip li")) == ["He drooped a bit.", "He sagged."]
  expect doodle_size(tab, 1).1 > doodle_size(tab, 0).1 > 2.0 * doodle_size(tab, 0).0

  fling(tab, 500.0, 0.0)
  wait(6600ms)
  expect tab.texts(css(".gossip li")) == [
    "He went like this.",
    "No, like this.",
    "He simply wilted.",
    "Fainted, I heard.",
    "Melted! Sobbing!",
    "HE IS SOUP NOW!",
  ]
  expect doodle_size(tab, 0).0 > 2.0 * doodle_size(tab, 0).1

  // The droop's punch line isn't old news while it's still being performed.
  expect tab.count(css(".stale")) == 0
  wait(2800ms)
  expect tab.texts(css(".stale")) == ["Melted! Sobbing!", "HE IS SOUP NOW!"]
}

test "nine seconds into a droop, the last three bubbles are still the lash's, as old news" {
  set_time_limit(3m)
  tab = open_field()
  tab.click("Lash")
  wait(20s)
  tab.click("Droop")
  wait(9s)
  expect tab.texts(css(".gossip li:not(.stale)"))
    == ["He drooped a bit.", "He sagged.", "He simply wilted."]
  expect tab.texts(css(".stale"))
    == ["Slapped his own face!", "Kicked his own rump!", "INTO THE NEXT COUNTY!"]
}

fn expect_bubbles_to_fit(tab: BrowserTab, width: Int, height: Int) {
  tab.resize(width, height)
  wait(200ms)
  (boxes, words) = (tab.bounding_boxes(css(".gossip li")), tab.bounding_boxes(css(".gossip span")))
  expect boxes.size == 6
  for rank, box in boxes {
    expect box.x >= 0.0 and box.y >= 0.0 and box.x + box.width <= F64(width)
    expect words[rank].x + words[rank].width <= box.x + box.width
    expect not boxes[..rank].any(other => other.overlaps(box))
  }
}

test "the punch line is whole on a small phone, whichever way up it is" {
  set_time_limit(3m)
  tab = open_field()
  tab.click("Lash")
  wait(15s)
  expect_bubbles_to_fit(tab, 568, 320)
  expect_bubbles_to_fit(tab, 320, 568)
}

// Phones, with and without their browser's bars, and a tablet.
const small_windows = [(375, 553), (375, 610), (412, 660), (320, 568), (667, 331), (768, 1024)]

test "every rumor can be read whole, in each of the bubbles' layouts" {
  set_time_limit(10m)
  stunt = Stunt.all[each(0..Stunt.all.size)]
  manner = Manner.from_name(stunt.name) else panic("each stunt is named for its kind")
  tab = open_field()
  for tale in tales_of(manner) {
    // A small window is quicker to paint.
    tab.resize(320, 320)
    tab.press_in(stunt.label, "enter")
    wait(15s)
    expect tab.texts(css(".gossip li")) == tale.script().lines
    for (width, height) in small_windows { expect_bubbles_to_fit(tab, width, height) }
  }
}

test "a bubble's tail follows its crow along the bunting, and back" {
  set_time_limit(3m)
  tab = open_field()
  fling(tab, 600.0, 0.0)
  wait(13s)

  // The fifth crow has gone from 928 to about 690.
  expect 678.0 < tab.bounding_box(css(".rank-4 .tail path")).x < 698.0
  wait(7s)
  tail = tab.bounding_box(css(".rank-4 .tail path"))
  expect (tail.x + tail.width / 2.0 - 928.0).abs() < 0.5
}
