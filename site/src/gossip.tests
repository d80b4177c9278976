import test_tabs { BoundingBox, BrowserTab, TestColor, css, wait }
import ./rules/gestures { figures_of_eight, round_oval, straight_to }
import ./rules/manner { Manner }
import ./rules/plane { point }
import ./rules/stunt { Stunt }
import ./rules/verdicts { tales_of }
import ./visitor {
  color_at, drag_to, fling, fling_along, is_crow, is_painted, open_book, open_field,
  open_field_with, press_at, punch_line,
}

with test_tabs

// How wide and how tall one crow's doodle is.
fn doodle_size(tab: BrowserTab, rank: Int) -> (F64, F64) {
  box = tab.bounding_box(css(".rank-{rank} polyline"))
  (box.width, box.height)
}

test "the critic awards one star out of five, and says why" {
  set_time_limit(3m)
  tab = open_field()
  fling(tab, 500.0, 0.0)
  expect tab.count(css(".review")) == 0
  wait(2800ms)
  expect tab.texts(css(".review")) == ["Frankly, a stretch."]
  stars = [301.0, 336.0, 363.0, 390.0, 417.0].map(x => color_at(tab, x, 579.0))
  expect stars[0] == TestColor { r: 255, g: 198, b: 41, a: 255 }
  expect stars[1..].all(star => star == TestColor { r: 255, g: 246, b: 223, a: 255 })
}

test "the review is clear of a crow that stoops to the scorecard, and stays for 2.3 seconds" {
  set_time_limit(3m)
  tab = open_field()
  corner = point(-600.0, 490.0)
  fling_along(tab, straight_to(corner) + List.filled(24, corner))
  wait(3s)
  tab.click("Droop")
  wait(3400ms)
  var frames_shown = 0
  for frame in 0..16 {
    wait(200ms)
    if tab.count(css(".review")) == 0 { continue }
    frames_shown += 1
    expect tab.texts(css(".review")) == ["I have been menaced more by lettuce."]
    if frame != 7 { continue }

    // This is five seconds after the press, and the third crow's head is about here.
    head = BoundingBox { x: 340.0, y: 460.0, width: 70.0, height: 70.0 }
    expect [15.0, 25.0, 35.0, 45.0, 55.0].any(step => is_crow(tab, head.x + step, head.y + step))
    expect not tab.bounding_box(css(".review")).overlaps(head)
  }

  expect frames_shown is 11 | 12
}

test "the longest review is whole, with no crowd or scenery over it, in either of its places" {
  set_time_limit(5m)
  is_low = each(false, true)
  tab = open_field_with([:county, :sparrow])

  // A small window is quicker to paint, while three droops fill the field.
  tab.resize(320, 320)
  for _ in 0..3 {
    tab.click("Droop")
    wait(6s)
  }

  if not is_low { wait(12s) }
  tab.press_in("Lash", "enter")
  wait(3200ms)
  expect tab.texts(css(".review")) == ["The pole gave the stronger performance."]
  expect tab.count(css(".review.low")) == if is_low { 1 } else { 0 }
  expect not tab.bounding_box(css(".review")).overlaps(tab.bounding_box("Twitch"))

  // The open book stops the clock, but not the painting.
  open_book(tab)
  for (width, height) in [(1280, 920), (320, 568), (390, 800), (844, 390), (768, 1024)] {
    tab.resize(width, height)
    wait(600ms)
    (box, field) = (tab.bounding_box(css(".review")), tab.bounding_box(css("#cast")))
    expect box.x >= 0.0 and box.x + box.width <= field.width and box.y + box.height <= field.height
    for step in 1..20 {
      (across, down) = (F64(step) / 20.0, F64(1 + step % 3) / 4.0)
      expect color_at(tab, box.x + box.width * across, box.y + box.height * down).a == 0
    }
  }
}

test "a droop spreads one rumor, and a lash then spreads another over it" {
  set_time_limit(3m)
  tab = open_field()
  fling(tab, 0.0, 60.0)
  wait(6s)
  expect tab.texts(css(".gossip li")) == ["He drooped a bit.", "He sagged."]
  expect doodle_size(tab, 1).1 > doodle_size(tab, 0).1 > 2.0 * doodle_size(tab, 0).0

  fling(tab, 500.0, 0.0)
  wait(6600ms)
  expect tab.texts(css(".gossip li")) == [
    "He went like this.",
    "No, like this.",
    "He simply wilted.",
    "Fainted, I heard.",
    "Melted! Sobbing!",
    "HE IS SOUP NOW!",
  ]
  expect doodle_size(tab, 0).0 > 2.0 * doodle_size(tab, 0).1

  // The droop's punch line isn't faded while it's still being performed.
  expect tab.count(css(".stale")) == 0
  wait(2800ms)
  expect tab.texts(css(".stale")) == ["Melted! Sobbing!", "HE IS SOUP NOW!"]
}

test "a whirl there and back, a flat loop and a figure of eight each spread the right rumor" {
  set_time_limit(3m)
  spin = ("Goes round and round. Goes nowhere.", "HE DRILLED FOR OIL!")
  (path, words) = each(
    (round_oval(200.0, 200.0, [2, -2]), spin),
    (round_oval(400.0, 40.0, [4]), ("Shaken. I was not stirred.", "HE WET HIS STRAW!")),
    (figures_of_eight(3), spin),
  )

  tab = open_field()
  fling_along(tab, path)
  wait(2800ms)
  expect tab.texts(css(".review")) == [words.0]
  wait(11s)
  expect punch_line(tab) == words.1
}

test "nine seconds into a droop, the last three bubbles are still the lash's, as old news" {
  set_time_limit(3m)
  tab = open_field()
  tab.click("Lash")
  wait(20s)
  tab.click("Droop")
  wait(9s)
  expect tab.texts(css(".gossip li:not(.stale)"))
    == ["He drooped a bit.", "He sagged.", "He simply wilted."]
  expect tab.texts(css(".stale"))
    == ["Slapped his own face!", "Kicked his own rump!", "INTO THE NEXT COUNTY!"]
}

fn expect_bubbles_to_fit(tab: BrowserTab, width: Int, height: Int) {
  tab.resize(width, height)
  wait(200ms)
  (boxes, words) = (tab.bounding_boxes(css(".gossip li")), tab.bounding_boxes(css(".gossip span")))
  expect boxes.size == 6
  for rank, box in boxes {
    expect box.x >= 0.0 and box.y >= 0.0 and box.x + box.width <= F64(width)
    expect words[rank].x + words[rank].width <= box.x + box.width
    expect not boxes[..rank].any(other => other.overlaps(box))
  }
}

test "the punch line is whole on a small phone, whichever way up it is" {
  set_time_limit(3m)
  tab = open_field()
  tab.click("Lash")
  wait(15s)
  expect_bubbles_to_fit(tab, 568, 320)
  expect_bubbles_to_fit(tab, 320, 568)
}

// Phones, with and without their browser's bars, and a tablet.
const small_windows = [(375, 553), (375, 610), (412, 660), (320, 568), (667, 331), (768, 1024)]

test "every rumor can be read whole, in each of the bubbles' layouts" {
  set_time_limit(10m)
  stunt = Stunt.all[each(0..Stunt.all.size)]
  manner = Manner.from_name(stunt.name) else panic("each stunt is named for its kind")
  tab = open_field()
  for tale in tales_of(manner) {
    // A small window is quicker to paint.
    tab.resize(320, 320)
    tab.press_in(stunt.label, "enter")
    wait(15s)
    expect tab.texts(css(".gossip li")) == tale.script().lines
    for (width, height) in small_windows { expect_bubbles_to_fit(tab, width, height) }
  }
}

test "a bubble's tail follows its crow along the bunting, and back" {
  set_time_limit(3m)
  tab = open_field()
  fling(tab, 600.0, 0.0)
  wait(13s)

  // The fifth crow has gone from 928 to about 690.
  expect 678.0 < tab.bounding_box(css(".rank-4 .tail path")).x < 698.0
  wait(7s)
  tail = tab.bounding_box(css(".rank-4 .tail path"))
  expect (tail.x + tail.width / 2.0 - 928.0).abs() < 0.5
}

// Any wait runs a frame, so this has none between the press and the lift.
test "a flick that begins and ends between two frames is reviewed" {
  set_time_limit(3m)
  tab = open_field()
  press_at(tab, 640.0, 356.0)
  tab.point_at(css("#cast"), 1040.0, 356.0)
  tab.pointer_up()
  wait(2800ms)
  expect tab.texts(css(".review")) == ["Frankly, a stretch."]
}

test "the end of a pull counts, though no frame saw it, however he's let go" {
  set_time_limit(3m)
  (ending, is_start_seen) = (each("lift", "cancel", "blur"), each(false, true))
  tab = open_field()
  tab.finger_down(css("#cast"), 640.0, 356.0)
  tab.finger_move(css("#cast"), 670.0, 356.0)
  if is_start_seen { wait(200ms) }

  // If he got less than four fifths of the way, this would be a twitch.
  tab.finger_move(css("#cast"), 778.0, 356.0)
  match ending {
    "lift" => tab.finger_up()
    "cancel" => tab.cancel_touch()
    else => {
      tab.hide()
      tab.show()
    }
  }

  wait(2800ms)
  expect tab.texts(css(".review")) == ["Frankly, a stretch."]
}

test "a click on him isn't reviewed" {
  set_time_limit(3m)
  tab = open_field()
  press_at(tab, 640.0, 380.0)
  wait(200ms)
  tab.pointer_up()
  wait(5s)
  expect tab.count(css(".bubble")) == 0
}

// Presses him at this height, wherever he has wobbled to, and returns how far across that is.
fn catch_at(tab: BrowserTab, y: F64) -> F64 {
  painted = List.filled_by(25, step => 400.0 + 20.0 * F64(step)).filter(x => is_painted(tab, x, y))
  x = painted[painted.size / 2]
  press_at(tab, x, y)
  expect tab.attribute(css("#cast"), "style") == "cursor: grabbing;"
  x
}

fn click_his_face(tab: BrowserTab) {
  _ = catch_at(tab, 460.0)
  wait(200ms)
  tab.pointer_up()
}

// The hint changes with each review, so it counts them.
const hint_after_one = "A small droop and a wild spin start different rumors."
const hint_after_two = "Pluck the bunting to bounce them mid-performance."

test "a click while he wobbles isn't reviewed" {
  set_time_limit(3m)
  tab = open_field()
  fling(tab, 500.0, 0.0)
  wait(2s)
  click_his_face(tab)
  wait(10s)
  expect tab.texts(css(".rank-0, .hint")) == ["He went like this.", hint_after_one]
}

test "a click doesn't take the place of a fling that's waiting for the critic" {
  set_time_limit(3m)
  tab = open_field()
  for stunt in ["Lash", "Wave"] {
    tab.click(stunt)
    wait(2400ms)
  }

  click_his_face(tab)
  wait(12s)
  expect tab.texts(css(".rank-0, .hint")) == ["He waved.", hint_after_two]
}

test "catching him and pulling again is a new fling" {
  set_time_limit(3m)
  tab = open_field()
  fling(tab, 500.0, 0.0)
  wait(2s)
  drag_to(tab, catch_at(tab, 410.0), 110.0)
  tab.pointer_up()
  wait(2s)
  expect tab.texts(css(".rank-0, .hint")) == ["He went like this.", hint_after_one]
  wait(8s)
  expect tab.texts(css(".rank-0, .hint")) == ["He went boing.", hint_after_two]
}
