import test_tabs { BoundingBox, TestColor, css, wait }
import ./rules/gestures { straight_to }
import ./rules/plane { point }
import ./visitor { color_at, fling, drag_along, is_crow, open_book, open_field, open_field_with }

with test_tabs

test "the critic awards one star out of five, and says why" {
  set_time_limit(3m)
  tab = open_field()
  fling(tab, 500.0, 0.0)
  expect tab.count(css(".review")) == 0
  wait(2800ms)
  expect tab.texts(css(".review")) == ["Frankly, a stretch."]
  stars = [301.0, 336.0, 363.0, 390.0, 417.0].map(x => color_at(tab, x, 579.0))
  expect stars[0] == TestColor { r: 255, g: 198, b: 41, a: 255 }
  expect stars[1..].all(star => star == TestColor { r: 255, g: 246, b: 223, a: 255 })
}

test "the review goes below the pumpkin only while an earlier rumor is on the bunting" {
  set_time_limit(3m)
  (scorecard_top, pumpkin_bottom) = (553.0, 796.0)
  tab = open_field()
  for (stunt, review, is_low, pause) in [
    ("Lash", "Frankly, a stretch.", false, 2600ms),
    ("Droop", "I have been menaced more by lettuce.", true, 16600ms),
    ("Wave", "I felt warmly welcomed.", false, 0s),
  ] {
    tab.click(stunt)
    wait(3400ms)
    expect tab.texts(css(".review")) == ["{review}"]
    box = tab.bounding_box(css(".review"))
    expect if is_low { box.y > pumpkin_bottom } else { box.y + box.height < scorecard_top }
    wait(pause)
  }
}

test "the review is clear of a crow that stoops to the scorecard, and stays for 2.3 seconds" {
  set_time_limit(3m)
  tab = open_field()
  corner = point(-600.0, 490.0)
  drag_along(tab, straight_to(corner) + List.filled(24, corner))
  wait(3s)
  tab.click("Droop")
  wait(3400ms)
  var frames_shown = 0
  for frame in 0..16 {
    wait(200ms)
    if tab.count(css(".review")) == 0 { continue }
    frames_shown += 1
    expect tab.texts(css(".review")) == ["I have been menaced more by lettuce."]
    if frame != 7 { continue }

    // This is five seconds after the press, and the third crow's head is about here.
    head = BoundingBox { x: 340.0, y: 460.0, width: 70.0, height: 70.0 }
    expect [15.0, 25.0, 35.0, 45.0, 55.0].any(step => is_crow(tab, head.x + step, head.y + step))
    expect not tab.bounding_box(css(".review")).overlaps(head)
  }

  expect frames_shown is 11 | 12
}

test "the longest review is whole, with no crowd or scenery over it, in either of its places" {
  set_time_limit(5m)
  is_low = each(false, true)
  tab = open_field_with([:county, :sparrow])

  // A small window is quicker to paint, while three droops fill the field.
  tab.resize(320, 320)
  for _ in 0..3 {
    tab.click("Droop")
    wait(6s)
  }

  if not is_low { wait(12s) }
  tab.press_in("Lash", "enter")
  wait(3200ms)
  expect tab.texts(css(".review")) == ["The pole gave the stronger performance."]
  expect tab.count(css(".review.low")) == if is_low { 1 } else { 0 }
  expect not tab.bounding_box(css(".review")).overlaps(tab.bounding_box("Twitch"))

  // The open book stops the clock, but not the painting.
  open_book(tab)
  for (width, height) in [(1280, 920), (320, 568), (390, 800), (844, 390), (768, 1024)] {
    tab.resize(width, height)
    wait(600ms)
    (box, field) = (tab.bounding_box(css(".review")), tab.bounding_box(css("#cast")))
    expect box.x >= 0.0 and box.x + box.width <= field.width and box.y + box.height <= field.height
    for step in 1..20 {
      (across, down) = (F64(step) / 20.0, F64(1 + step % 3) / 4.0)
      expect color_at(tab, box.x + box.width * across, box.y + box.height * down).a == 0
    }
  }
}
