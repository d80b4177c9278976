import test_tabs { css, wait }
import ./visitor { drag_to, fling, is_crow, open_field, press_at }

with test_tabs

test "the critic flies from its pumpkin to the bunting, and comes down for the next fling" {
  tab = open_field()
  expect is_crow(tab, 310.0, 690.0) and not is_crow(tab, 160.0, 212.0)
  fling(tab, 400.0, 0.0)
  wait(7s)
  expect is_crow(tab, 160.0, 212.0) and not is_crow(tab, 310.0, 690.0)
  press_at(tab, 640.0, 356.0)
  wait(1s)
  expect is_crow(tab, 310.0, 690.0) and not is_crow(tab, 160.0, 212.0)
}

test "plucking the bunting throws a crow off its perch, and it comes back" {
  tab = open_field()
  expect is_crow(tab, 544.0, 242.0)
  press_at(tab, 544.0, 290.0)
  drag_to(tab, 544.0, 440.0)
  tab.pointer_up()
  wait(800ms)
  expect not is_crow(tab, 544.0, 242.0)
  expect [20.0, 60.0, 100.0, 140.0].any(y => is_crow(tab, 544.0, y))
  wait(5s)
  expect is_crow(tab, 544.0, 242.0)
}
