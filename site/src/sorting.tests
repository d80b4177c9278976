// Which kind of fling the crows take a pointer's path for.
import test_tabs { css, wait }
import ./rules/gestures { figures_of_eight, round_oval }
import ./visitor { drag_along, open_field, punch_line }

with test_tabs

test "a whirl there and back, a flat loop and a figure of eight each spread the right rumor" {
  set_time_limit(3m)
  spin = ("Goes round and round. Goes nowhere.", "HE DRILLED FOR OIL!")
  (path, words) = each(
    (round_oval(200.0, 200.0, [2, -2]), spin),
    (round_oval(400.0, 40.0, [4]), ("Shaken. I was not stirred.", "HE WET HIS STRAW!")),
    (figures_of_eight(3), spin),
  )

  tab = open_field()
  drag_along(tab, path)
  wait(2800ms)
  expect tab.texts(css(".review")) == [words.0]
  wait(11s)
  expect punch_line(tab) == words.1
}
