// Which presses, flicks and clicks count as flings.
import test_tabs { BrowserTab, css, wait }
import ./visitor { drag_to, fling, is_painted, open_field, press_at }

with test_tabs

// Any wait runs a frame, so this has none between the press and the lift.
test "a flick that begins and ends between two frames is reviewed" {
  set_time_limit(3m)
  tab = open_field()
  press_at(tab, 640.0, 356.0)
  tab.point_at(css("#cast"), 1040.0, 356.0)
  tab.pointer_up()
  wait(2800ms)
  expect tab.texts(css(".review")) == ["Frankly, a stretch."]
}

test "the end of a pull counts, though no frame saw it, however he's let go" {
  set_time_limit(3m)
  (ending, is_start_seen) = (each("lift", "cancel", "blur"), each(false, true))
  tab = open_field()
  tab.finger_down(css("#cast"), 640.0, 356.0)
  tab.finger_move(css("#cast"), 670.0, 356.0)
  if is_start_seen { wait(200ms) }

  // If he got less than four fifths of the way, this would be a twitch.
  tab.finger_move(css("#cast"), 778.0, 356.0)
  match ending {
    "lift" => tab.finger_up()
    "cancel" => tab.cancel_touch()
    else => {
      tab.hide()
      tab.show()
    }
  }

  wait(2800ms)
  expect tab.texts(css(".review")) == ["Frankly, a stretch."]
}

test "a click on him isn't reviewed" {
  set_time_limit(3m)
  tab = open_field()
  press_at(tab, 640.0, 380.0)
  wait(200ms)
  tab.pointer_up()
  wait(5s)
  expect tab.count(css(".bubble")) == 0
}

// Presses him at this height, wherever he has wobbled to, and returns how far across that is.
fn catch_at(tab: BrowserTab, y: F64) -> F64 {
  painted = List.filled_by(25, step => 400.0 + 20.0 * F64(step)).filter(x => is_painted(tab, x, y))
  x = painted[painted.size / 2]
  press_at(tab, x, y)
  expect tab.attribute(css("#cast"), "style") == "cursor: grabbing;"
  x
}

fn click_his_face(tab: BrowserTab) {
  _ = catch_at(tab, 460.0)
  wait(200ms)
  tab.pointer_up()
}

// The hint changes with each review, so it counts them.
const hint_after_one = "A small droop and a wild spin start different rumors."
const hint_after_two = "Pluck the bunting to bounce them mid-performance."

test "a click while he wobbles isn't reviewed" {
  set_time_limit(3m)
  tab = open_field()
  fling(tab, 500.0, 0.0)
  wait(2s)
  click_his_face(tab)
  wait(10s)
  expect tab.texts(css(".rank-0, .hint")) == ["He went like this.", hint_after_one]
}

test "a click doesn't take the place of a fling that's waiting for the critic" {
  set_time_limit(3m)
  tab = open_field()
  for stunt in ["Lash", "Wave"] {
    tab.click(stunt)
    wait(2400ms)
  }

  click_his_face(tab)
  wait(12s)
  expect tab.texts(css(".rank-0, .hint")) == ["He waved.", hint_after_two]
}

test "catching him and pulling again is a new fling" {
  set_time_limit(3m)
  tab = open_field()
  fling(tab, 500.0, 0.0)
  wait(2s)
  drag_to(tab, catch_at(tab, 410.0), 110.0)
  tab.pointer_up()
  wait(2s)
  expect tab.texts(css(".rank-0, .hint")) == ["He went like this.", hint_after_one]
  wait(8s)
  expect tab.texts(css(".rank-0, .hint")) == ["He went boing.", hint_after_two]
}
