// Which kind of fling the crows take a pointer's path for.
import test_tabs { css, wait }
import ./rules/gestures { figures_of_eight, round_oval, straight_to }
import ./rules/plane { Point, point }
import ./visitor { drag_along, open_field, punch_line }

with test_tabs

const twitch = "Has it started?"
const boing = "Longer, but no better."
const lash = "Frankly, a stretch."
const shake = "Shaken. I was not stirred."
const spin = "Goes round and round. Goes nowhere."

fn expect_review_of(path: [Point], review: Str) {
  tab = open_field()
  drag_along(tab, path)
  wait(2800ms)
  expect tab.texts(css(".review")) == ["{review}"]
}

test "a pull of 100 is a twitch, and one of 120 is a lash or a boing" {
  set_time_limit(3m)
  (end, review) = each(
    (point(100.0, 0.0), twitch),
    (point(0.0, -100.0), twitch),
    (point(120.0, 0.0), lash),
    (point(0.0, -120.0), boing),
  )

  expect_review_of(straight_to(end) + List.filled(60, end), review)
}

test "four ovals 400 wide are a shake if they're 110 tall, and a spin if they're 130" {
  set_time_limit(3m)
  (height, review) = each((110.0, shake), (130.0, spin))
  expect_review_of(round_oval(400.0, height, [4]), review)
}

test "one loop is a spin if it's round, a shake if it's flat, and a lash if it's very flat" {
  set_time_limit(3m)
  (width, height, review) = each((200.0, 200.0, spin), (600.0, 150.0, shake), (400.0, 40.0, lash))
  expect_review_of(round_oval(width, height, [1]), review)
}

test "a whirl there and back, a flat loop and a figure of eight each spread the right rumor" {
  set_time_limit(3m)
  (path, words) = each(
    (round_oval(200.0, 200.0, [2, -2]), (spin, "HE DRILLED FOR OIL!")),
    (round_oval(400.0, 40.0, [4]), (shake, "HE WET HIS STRAW!")),
    (figures_of_eight(3), (spin, "HE DRILLED FOR OIL!")),
  )

  tab = open_field()
  drag_along(tab, path)
  wait(2800ms)
  expect tab.texts(css(".review")) == [words.0]
  wait(11s)
  expect punch_line(tab) == words.1
}
