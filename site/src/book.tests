import test_tabs { BrowserTab, TestColor, css, role, wait }
import ./rules/plane { heading }
import ./visitor {
  ask_for_encore, color_at, count_of, drag_to, is_painted, open_book, open_field, open_field_with,
  press_at, punch_line, reload, sketches,
}

with test_tabs

const soup_lines: List<Text> = [
  "He drooped a bit.", "He sagged.", "He simply wilted.", "Fainted, I heard.", "Melted! Sobbing!",
  "HE IS SOUP NOW!",
]

test "an empty book has seventeen places, says how to fill them, and gives nothing away" {
  set_time_limit(3m)
  tab = open_field()
  open_book(tab)
  expect Manner.all.map(manner => tab.count(css(".{manner.name} .gap"))) == [2, 3, 2, 3, 2, 2, 3]
  expect tab.texts(css(".droop hgroup")) == ["The droop Pull him a little way down."]
  expect tab.count(css(".chapter hgroup p")) == 7
  for tale in Tale.all {
    for line in tale.script().lines + [tale.script().review] {
      expect not tab.screen().contains(line)
    }
  }
}

test "time stands still while the book is open, and then the droop is pasted in" {
  set_time_limit(3m)
  tab = open_field()
  tab.click("Droop")
  wait(12s)
  expect count_of(tab) == "0 of 17"
  open_book(tab)
  tab.set_frame_rate(1)
  wait(1m)
  tab.set_frame_rate(5)
  expect tab.count(css(".cutting")) == 0 and tab.texts(css(".gossip li")) == soup_lines[..5]
  tab.click("Close")
  wait(1s)
  expect count_of(tab) == "0 of 17" and tab.count(css(".celebrating")) == 0
  wait(2s)
  expect count_of(tab) == "1 of 17" and tab.count(css(".celebrating")) == 1
  wait(4s)
  expect tab.count(css(".celebrating")) == 0

  open_book(tab)
  expect tab.texts(css(".droop h4")) == ["I have been menaced more by lettuce."]
  expect tab.texts(css(".cutting li")) == soup_lines and tab.count(css(".gap")) == 16
  for rank in 0..6 {
    sketch = tab.attribute(css(".cutting li:nth-child({rank + 1}) polyline"), "points")
    expect sketch is not none and sketch == tab.attribute(css(".rank-{rank} polyline"), "points")
  }
}

test "opening the book lets go of him and of the bunting, and Escape closes it" {
  set_time_limit(3m)
  (from, to) = each(((645.0, 390.0), (1200.0, 450.0)), ((256.0, 275.0), (256.0, 440.0)))
  tab = open_field()
  press_at(tab, from.0, from.1)
  drag_to(tab, to.0, to.1)
  tab.press_in(css(".scrapbook"), "enter")
  wait(2s)
  expect tab.is_visible(role(:dialog, "Scrapbook")) and is_painted(tab, to.0, to.1)
  tab.press("escape")
  expect tab.count(css("dialog")) == 0 and tab.is_focused(css(".scrapbook"))
  wait(5s)
  expect is_painted(tab, 645.0, 390.0) and not is_painted(tab, to.0, to.1)
}

test "a finger opens the book, scrolls it and closes it" {
  set_time_limit(3m)
  tab = open_field()
  tab.resize(320, 568)
  tab.tap(css(".scrapbook"))
  wait(600ms)
  top = tab.bounding_box(css(".twitch")).y
  tab.finger_down(css(".twitch"), 150.0, 250.0)
  tab.finger_move(css(".twitch"), 150.0, 50.0)
  tab.finger_up()
  expect tab.bounding_box(css(".twitch")).y < top - 100.0
  tab.tap("Close")
  expect tab.count(css("dialog")) == 0
}

test "a spin by hand has its encore on a phone after a reload, and earns nothing more" {
  set_time_limit(3m)
  tab = open_field()
  press_at(tab, 640.0, 356.0)
  for step in 0..14 {
    hand = heading(F64(step) * 0.9) * 250.0
    tab.point_at(css("#cast"), 640.0 + hand.x, 400.0 + hand.y)
    wait(200ms)
  }

  tab.pointer_up()
  wait(14s)
  expect punch_line(tab) == "HE DRILLED FOR OIL!"
  (lines, drawn) = (tab.texts(css(".gossip li")), sketches(tab))

  tab.resize(390, 800)
  reload(tab)
  expect is_painted(tab, 45.0, 95.0)  // This is the title.
  ask_for_encore(tab, :oil)
  wait(400ms)
  expect tab.count(css("dialog, .review")) == 0
  wait(1s)
  expect tab.texts(css(".gossip li")) == ["He twirled."]
  wait(16s)
  expect tab.texts(css(".gossip li")) == lines and sketches(tab) == drawn
  expect not is_painted(tab, 45.0, 95.0)
  expect tab.texts(css(".rating")) == ["No reviews yet"] and count_of(tab) == "1 of 17"
}

test "a fling goes before an encore, and only the latest encore is kept" {
  set_time_limit(3m)
  tab = open_field_with([:soup, :compost])
  tab.click("Lash")
  wait(1s)
  ask_for_encore(tab, :compost)
  ask_for_encore(tab, :soup)
  expect tab.texts(css(".hint")) == ["Your encore is coming, once the critic is free."]
  var heard = Set<Text>()
  for _ in 0..25 {
    wait(1s)
    for line in tab.texts(css(".rank-0, .rank-5")) { heard.add(line) }
  }

  expect heard.into_list()
    == ["He went like this.", "He drooped a bit.", "INTO THE NEXT COUNTY!", "HE IS SOUP NOW!"]
  expect tab.texts(css(".rating")) == ["★☆☆☆☆ 21 in the crowd"] and count_of(tab) == "3 of 17"
  expect tab.texts(css(".hint")) == ["A small droop and a wild spin start different rumors."]
}

const award_hint = "His Lifetime Achievement Award is one star."

fn wears_the_star(tab: BrowserTab) -> Bool {
  [-5.0, 0.0, 5.0].all(aside => {
    color_at(tab, 640.0 + aside, 581.0) == TestColor { r: 255, g: 198, b: 41, a: 255 }
  })
}

fn shows_the_citation(tab: BrowserTab) -> Bool {
  color_at(tab, 420.0, 795.0) == TestColor { r: 255, g: 246, b: 223, a: 255 }
    and color_at(tab, 860.0, 795.0) == TestColor { r: 255, g: 246, b: 223, a: 255 }
}

test "the seventeenth cutting earns a ceremony, and a star that he wears until the book is emptied" {
  set_time_limit(5m)
  tab = open_field_with(Tale.all.filter(tale => tale != :peas))
  for _ in 0..4 {
    tab.click("Droop")
    wait(6s)
  }

  expect tab.texts(css(".hint")) == ["Try a shake. Drag him to and fro a few times."]
  wait(2s)
  expect not wears_the_star(tab)
  tab.press_in("Shake", "enter")
  wait(4s)
  expect tab.texts(css(".review")) == ["Jelly has done this better."]

  // This is hot gossip, so its finale is from 10.1 to 13.4 seconds after the press.
  expect tab.has_text(css(".rating"), "Sold out")
  wait(7200ms)
  expect punch_line(tab) == "THE PEAS HAVE SUED!" and count_of(tab) == "17 of 17"
  expect not shows_the_citation(tab) and tab.texts(css(".hint")) != [award_hint]
  wait(4s)
  expect shows_the_citation(tab) and tab.texts(css(".hint")) == [award_hint]

  reload(tab)
  for _ in 0..5 {
    expect wears_the_star(tab) and not shows_the_citation(tab)
    wait(1s)
  }

  for (answer, count) in [("Keep it", "17 of 17"), ("Empty it", "0 of 17")] {
    open_book(tab)
    for button in ["Start afresh", answer, "Close"] { tab.click(button) }
    wait(200ms)
    expect count_of(tab) == count and wears_the_star(tab) == (answer == "Keep it")
  }

  reload(tab)
  expect count_of(tab) == "0 of 17" and not wears_the_star(tab)
}

test "the ceremony keeps still for someone who asks for less motion" {
  set_time_limit(3m)
  tab = open_field_with(Tale.all.filter(tale => tale != :peas))
  tab.press_in("Shake", "enter")
  wait(19s)
  for is_reduced in [false, true] {
    tab.set_reduced_motion(is_reduced)
    wait(200ms)
    before = List.filled_by(12, y => color_at(tab, 640.0, 690.0 + 2.0 * F64(y)))
    wait(600ms)
    expect (List.filled_by(12, y => color_at(tab, 640.0, 690.0 + 2.0 * F64(y))) == before)
      == is_reduced
    expect shows_the_citation(tab)
  }
}
