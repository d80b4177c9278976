import test_tabs { BrowserTab, css, role, wait }
import ./rules/manner { Manner }
import ./rules/verdicts { Tale, tales_of }
import ./visitor {
  ask_for_encore, count_of, drag_to, is_crow, is_painted, open_field, open_field_with, press_at,
  reviews_in_book,
}

with test_tabs

// All that's in the bar is whole, inside it and clear of the rest, and the bar is in the window.
fn expect_bar_to_fit(tab: BrowserTab, width: Int, height: Int) {
  tab.resize(width, height)
  bar = tab.bounding_box(css("footer"))
  expect bar.y + bar.height < F64(height) + 0.5
  expect not tab.overflows_horizontally(css(".hint"))
  boxes = tab.bounding_boxes(css("h1, .rating, .hint, footer button"))
  for index, box in boxes {
    expect box.x >= 0.0 and box.x + box.width <= F64(width)
    expect box.y >= bar.y + 3.0 and box.y + box.height <= bar.y + bar.height  // 3 is its border.
    expect not boxes[..index].any(other => other.overlaps(box))
  }
}

// The later looks are at the longest rating, and the longest suggestion.
fn with_each_hint(look: fn(BrowserTab)) {
  tab = open_field_with(Tale.all.filter(tale => tale != :peas))
  for reviews in 0..5 {
    hint = if reviews < 4 {
      hint_after(reviews)
    } else {
      "Try a shake. Drag him to and fro a few times."
    }

    expect tab.texts(css(".hint")) == ["{hint}"]
    look(tab)
    tab.click("Lash")
    wait(7s)
  }

  expect tab.texts(css(".rating")) == ["★☆☆☆☆ Sold out: 100 critics"]
  ask_for_encore(tab, :soup)
  look(tab)
  expect tab.has_text(css(".hint"), "encore")
  tab.store(:local, "scrapbook/peas", tab.stored(:local, "scrapbook/straw"))
  wait(4s)
  expect tab.texts(css(".hint")) == ["Surely the next one will get two stars."]
  look(tab)
}

test "each hint is whole and inside the bar of a phone that's held sideways" {
  set_time_limit(3m)
  with_each_hint(tab => {
    expect_bar_to_fit(tab, 800, 360)
    expect_bar_to_fit(tab, 667, 375)
  })
}

test "everything fits in the bar, whatever the hint and the window's width" {
  set_time_limit(3m)
  with_each_hint(tab => {
    // These are common phones, and both ends of each of the bar's four layouts.
    for width in [320, 360, 390, 479, 480, 568, 740, 799, 800, 844, 932, 1023, 1024, 1280] {
      expect_bar_to_fit(tab, width, 360)
    }
  })
}

test "a spin from the keyboard earns one star, and a crowd of 21" {
  set_time_limit(3m)
  tab = open_field()
  expect tab.texts(css(".rating")) == ["No reviews yet"]
  tab.press_in("Spin", "enter")
  wait(4s)
  expect tab.has_text(role(:status), "One star. Goes round and round. Goes nowhere.")
  expect tab.texts(css(".rating")) == ["★☆☆☆☆ Word is getting out"]
  wait(14s)
  expect tab.texts(css(".rating")) == ["★☆☆☆☆ 21 in the crowd"]
  expect tab.texts(css(".gossip li")).last() == "HE DRILLED FOR OIL!"

  // The whole rumor can be read on a phone, whichever way up it is, and on a tablet.
  for (width, height) in [(360, 640), (844, 390), (768, 1024)] {
    tab.resize(width, height)
    wait(600ms)
    boxes = tab.bounding_boxes(css(".gossip li, footer button"))
    for index, box in boxes {
      expect box.x >= 0.0 and box.y >= 0.0 and box.x + box.width <= F64(width)
      expect not boxes[..index].any(other => other.overlaps(box))
    }
  }
}

test "a keyboard can follow the hint to pull him straight up, or to shake him" {
  set_time_limit(3m)
  tab = open_field()
  for (button, review) in [
    ("Boing", "Longer, but no better."),
    ("Shake", "Shaken. I was not stirred."),
  ] {
    tab.press_in(button, "enter")
    wait(8s)
    expect tab.has_text(role(:status), "One star. {review}")
  }
}

test "the seven buttons earn the first cutting of each kind" {
  set_time_limit(10m)
  tab = open_field()

  // This leaves their flings at full size, and is quicker to paint.
  tab.resize(420, 380)
  tab.set_frame_rate(4)
  for button in ["Twitch", "Droop", "Boing", "Lash", "Wave", "Shake", "Spin"] {
    tab.press_in(button, "enter")
    wait(20s)
  }

  expect count_of(tab) == "7 of 17"
  expect reviews_in_book(tab) == Manner.all.map(manner => tales_of(manner)[0].script().review)
}

test "the spare buttons are out of a pointer's way until a keyboard is used" {
  set_time_limit(3m)
  tab = open_field()
  spare = tab.bounding_box("Twitch")

  // Each of these fails if something else is at that point.
  tab.point_at(css("#cast"), spare.x + 20.0, spare.y + 20.0)
  for label in ["Twitch", "Boing", "Shake", "Droop"] {
    tab.press("tab")
    expect tab.is_focused(label)
    tab.point_at("Twitch", 20.0, 20.0)
  }
}

test "a button that's pressed twice makes one fling" {
  set_time_limit(3m)
  tab = open_field()
  tab.click("Droop")
  wait(400ms)
  tab.click("Droop")
  wait(9s)
  expect tab.texts(css(".hint")) == ["A small droop and a wild spin start different rumors."]
}

test "a hand can take over from a stunt, and a stunt can't take him from a hand" {
  set_time_limit(3m)
  tab = open_field()
  tab.click("Droop")
  press_at(tab, 790.0, 562.0)
  drag_to(tab, 1200.0, 450.0)
  tab.press_in("Lash", "enter")
  wait(3s)
  expect is_painted(tab, 1180.0, 454.0)
}

test "Pluck bounces the crows" {
  set_time_limit(3m)
  tab = open_field()
  expect is_crow(tab, 544.0, 242.0)
  tab.click("Pluck")
  wait(1s)
  expect not is_crow(tab, 544.0, 242.0)
  wait(5s)
  expect is_crow(tab, 544.0, 242.0)
}

test "the sound can be turned off and on in the middle of a fling" {
  set_time_limit(3m)
  tab = open_field()
  tab.click("Lash")
  for is_on in ["true", "false", "true"] {
    expect tab.attribute("Sound", "aria-pressed") == is_on
    wait(1s)
    tab.click("Sound")
  }

  expect tab.texts(css(".review")) == ["Frankly, a stretch."]
}
