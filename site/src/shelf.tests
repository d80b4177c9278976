import crc { crc32 }
import test_tabs { css, wait }
import ./rules/gestures { fling_of, shake_saved_as_oil, whirl_saved_as_soup }
import ./rules/verdicts { tales_of }
import ./visitor {
  ask_for_encore, count_of, finish, fling, open_book, open_field, open_field_with, punch_line,
  reload, reviews_in_book, sketches,
}

with test_tabs

test "the book survives a reload, and the droops go on from where they were" {
  set_time_limit(5m)
  tab = open_field()
  finish(tab, "Droop")
  reload(tab)
  expect count_of(tab) == "1 of 17" and tab.texts(css(".rating")) == ["No reviews yet"]
  for review in ["A brave study of damp.", "Even gravity looked bored."] {
    tab.click("Droop")
    wait(4s)
    expect tab.texts(css(".review")) == [review]
    wait(3s)
  }

  wait(8s)
  expect count_of(tab) == "3 of 17"
  kept = tales_of(:droop).map(tale => tab.stored(:local, key_of(tale)))
  expect kept[0] == text_of(fling_of(:droop))
  fling(tab, 0.0, 60.0)
  wait(2800ms)
  expect tab.texts(css(".review")) == ["I have been menaced more by lettuce."]
  wait(12s)
  expect punch_line(tab) == "HE IS SOUP NOW!" and count_of(tab) == "3 of 17"
  expect tales_of(:droop).map(tale => tab.stored(:local, key_of(tale))) == kept
}

// The checksums are of the six sketches that each had when it was earned.
test "cuttings whose flings would now be other kinds keep their places, words and sketches" {
  set_time_limit(3m)
  tab = open_field()
  tab.store(:local, "scrapbook/soup", whirl_saved_as_soup)
  tab.store(:local, "scrapbook/oil", shake_saved_as_oil)
  reload(tab)
  expect count_of(tab) == "2 of 17"
  for (tale, checksum) in [(Tale.soup, 2416363848), (:oil, 715961950)] {
    open_book(tab)
    place = ".{tale.manner.name} .cutting:first-child"
    expect tab.texts(css("{place} li")) == tale.script().lines
    drawn = List.filled_by(
      6,
      rank => tab.attribute(css("{place} li:nth-child({rank + 1}) polyline"), "points"),
    )
    expect crc32(0, drawn.map(points => points else "").join(" ")) == checksum
    tab.click("Encore: {tale.script().review}")
    wait(10s)
    expect tab.texts(css(".gossip li")) == tale.script().lines and sketches(tab) == drawn
  }
}

test "a rumor that a reload cuts short is told again, and one that's on its way isn't" {
  set_time_limit(3m)
  tab = open_field()
  tab.click("Droop")
  wait(10s)
  reload(tab)
  expect count_of(tab) == "0 of 17"
  tab.click("Droop")
  wait(6s)
  tab.click("Droop")
  wait(9s)
  expect punch_line(tab) == "HE IS SOUP NOW!"
  wait(8s)
  expect punch_line(tab) == "HE'S GONE TO COMPOST!" and count_of(tab) == "2 of 17"
}

test "two tabs keep each other's cuttings, and damage to one cutting spares the rest" {
  set_time_limit(5m)
  (first, second) = (open_field(), open_field())
  for (tab, other, stunt) in [
    (first, second, "Droop"),
    (second, first, "Wave"),
    (first, second, "Spin"),
  ] {
    other.hide()
    tab.show()
    finish(tab, stunt)
  }

  for tab in [second, first] {
    tab.show()
    expect count_of(tab) == "3 of 17"
    reload(tab)
    expect count_of(tab) == "3 of 17"
  }

  second.close()
  whole = first.stored(:local, "scrapbook/corn") else panic("the wave wasn't saved")
  (before, after) = (whole.cut('[').0, whole.cut(']').1 else "")
  first.store(:local, "scrapbook/corn", "{before}[]{after}", is_heard: false)
  reload(first)
  expect count_of(first) == "2 of 17"
  expect reviews_in_book(first)
    == ["I have been menaced more by lettuce.", "Goes round and round. Goes nowhere."]
  for (tale, line) in [(Tale.soup, "HE IS SOUP NOW!"), (:oil, "HE DRILLED FOR OIL!")] {
    ask_for_encore(first, tale)
    wait(10s)
    expect punch_line(first) == line
  }

  finish(first, "Wave")
  expect first.has_text(css("[role=status]"), "I felt warmly welcomed.")
  expect first.stored(:local, "scrapbook/corn") == whole
}

test "if two tabs earn the same cutting at once, the first keeps it, even if it wasn't heard of" {
  set_time_limit(3m)
  tab = open_field()
  fling(tab, 0.0, 60.0)
  wait(5s)
  theirs = text_of(fling_of(:droop))
  tab.store(:local, "scrapbook/soup", theirs, is_heard: each(false, true))
  wait(10s)
  expect count_of(tab) == "1 of 17" and tab.stored(:local, "scrapbook/soup") == theirs
  open_book(tab)
  expect tab.attribute(css(".cutting li:first-child polyline"), "points")
    != tab.attribute(css(".rank-0 polyline"), "points")
}

test "with the storage full, the book works and says so, until there's room again" {
  set_time_limit(3m)
  tab = open_field()
  tab.set_storage_full(true)
  finish(tab, "Droop")
  expect count_of(tab) == "1 of 17"
  open_book(tab)
  expect tab.texts(css(".unsaved"))
    == ["The scrapbook can't be saved in this browser, so new cuttings last only for this visit."]
  expect tab.count(css(".cutting")) == 1
  tab.click("Encore: I have been menaced more by lettuce.")
  wait(2s)
  expect tab.texts(css(".stale")).size == 5 and tab.texts(css(".rank-0:not(.stale)")).size == 1

  tab.set_storage_full(false)
  finish(tab, "Wave")
  open_book(tab)
  expect tab.count(css(".unsaved")) == 0
  reload(tab)
  expect count_of(tab) == "2 of 17"
}

test "a full book fits any window, with every word inside its cutting" {
  set_time_limit(3m)
  tab = open_field_with(Tale.all)
  open_book(tab)
  expect tab.texts(css(".cutting li")) == Tale.all.flat_map(tale => tale.script().lines)
  for (width, height) in [(320, 480), (568, 320), (768, 1024), (1366, 768)] {
    tab.resize(width, height)
    book = tab.bounding_box(css(".book"))
    expect book.x >= 0.0 and book.x + book.width <= F64(width)
    expect book.y >= 0.0 and book.y + book.height <= F64(height)
    expect not tab.overflows_horizontally(css(".book, .book header, .cutting, .cutting li"))
  }
}

test "starting afresh asks first, and empties the book in every tab, and for good" {
  set_time_limit(3m)
  (other, tab) = (open_field_with([:soup, :oil]), open_field())
  tab.set_storage_full(each(false, true))
  open_book(tab)
  tab.click("Start afresh")
  tab.click("Keep it")
  tab.press_in("Start afresh", "enter")
  tab.press("escape")
  expect tab.count(css(".cutting")) == 2 and tab.stored_keys(:local).size == 2
  tab.click("Start afresh")
  tab.click("Empty it")
  expect tab.count(css(".gap")) == 17 and tab.stored_keys(:local).is_empty()
  tab.click("Close")
  expect count_of(tab) == "0 of 17" and count_of(other) == "0 of 17"
  reload(tab)
  expect count_of(tab) == "0 of 17"
}

test "starting afresh drops a waiting encore and an unsaved cutting, but not a fling" {
  set_time_limit(3m)
  tab = open_field()
  tab.set_storage_full(true)
  finish(tab, "Droop")
  tab.click("Lash")
  ask_for_encore(tab, :soup)
  expect tab.has_text(css(".hint"), "encore")
  open_book(tab)
  tab.click("Start afresh")
  tab.click("Empty it")
  tab.click("Close")
  expect count_of(tab) == "0 of 17" and not tab.has_text(css(".hint"), "encore")
  wait(15s)
  expect tab.texts(css(".rank-0")) == ["He went like this."]
  expect reviews_in_book(tab) == ["Frankly, a stretch."]
}

test "a rumor that's on its way when the book is emptied is pasted into the empty book" {
  set_time_limit(3m)
  tab = open_field_with([:soup])
  tab.click("Lash")
  wait(6s)
  open_book(tab)
  for button in ["Start afresh", "Empty it", "Close"] { tab.click(button) }
  expect count_of(tab) == "0 of 17"
  wait(9s)
  expect count_of(tab) == "1 of 17" and reviews_in_book(tab) == ["Frankly, a stretch."]
}
