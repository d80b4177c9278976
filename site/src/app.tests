import test_tabs { BrowserTab, TestColor, css, wait }
import ./visitor { color_at, drag_to, fling, is_crow, is_painted, open_field, press_at }

with test_tabs

test "the title stands in the sky until the first review" {
  set_time_limit(3m)
  tab = open_field()
  fling(tab, 400.0, 0.0)
  expect is_painted(tab, 360.0, 80.0)
  wait(4s)
  expect not is_painted(tab, 360.0, 80.0)
}

// Inside each ring is a faint wash, which these places show since he doesn't cover them.
fn count_rings(tab: BrowserTab) -> Int {
  [(608.0, 372.0), (448.0, 580.0), (832.0, 560.0)].count(((x, y)) => color_at(tab, x, y).a == 0x28)
}

test "there are rings round his hat and hands while he's at rest, until the first review" {
  set_time_limit(3m)
  tab = open_field()
  expect count_rings(tab) == 3
  press_at(tab, 640.0, 380.0)
  wait(200ms)
  tab.pointer_up()
  wait(4s)
  expect count_rings(tab) == 0
  wait(2s)
  expect count_rings(tab) == 3
  tab.click("Droop")
  wait(20s)
  expect is_painted(tab, 645.0, 390.0) and count_rings(tab) == 0
}

test "the critic flies from its pumpkin to the bunting, and comes down for the next fling" {
  set_time_limit(3m)
  tab = open_field()
  expect is_crow(tab, 310.0, 690.0) and not is_crow(tab, 160.0, 212.0)
  fling(tab, 400.0, 0.0)
  wait(7s)
  expect is_crow(tab, 160.0, 212.0) and not is_crow(tab, 310.0, 690.0)
  press_at(tab, 640.0, 356.0)
  wait(1s)
  expect is_crow(tab, 160.0, 250.0) and not is_crow(tab, 310.0, 690.0)
  drag_to(tab, 700.0, 356.0)
  wait(400ms)
  expect is_crow(tab, 310.0, 690.0) and not is_crow(tab, 160.0, 212.0)
}

test "the first three crows crane their necks the way he was pulled, each a quarter further" {
  set_time_limit(3m)
  tab = open_field()
  press_at(tab, 640.0, 356.0)

  // The hand trembles, so that this isn't a pause, and each crow holds the pose for a while.
  for tremble in 0..7 {
    tab.point_at(css("#cast"), 240.0 - F64(tremble), 356.0)
    wait(200ms)
  }

  tab.pointer_up()
  wait(2800ms)

  // The bunting is let down by 35 for this show.
  for (x, y) in [(80.0, 207.0), (252.0, 227.0), (419.0, 237.0)] {
    expect not is_painted(tab, x, y)
    wait(1800ms)

    // A head is black between its eyes and its beak, which the trail of gold behind it isn't.
    expect [-12.0, -6.0, 0.0, 6.0, 12.0].any(aside => is_crow(tab, x + aside, y))
    expect is_painted(tab, x, y) and not is_painted(tab, x - 70.0, y - 70.0)
  }
}

test "the last crow backs along the bunting, and cranes right with its whole face in view" {
  set_time_limit(3m)
  tab = open_field()
  fling(tab, 600.0, 0.0)
  wait(13s)

  // These are its belly, its neck, an eye, its beak and its tongue.
  expect is_crow(tab, 996.0, 377.0) and is_crow(tab, 1110.0, 333.0)
  expect color_at(tab, 1184.0, 312.0) == TestColor { r: 255, g: 255, b: 255, a: 255 }
  expect color_at(tab, 1200.0, 351.0) == TestColor { r: 255, g: 198, b: 41, a: 255 }
  expect color_at(tab, 1216.0, 398.0) == TestColor { r: 255, g: 92, b: 133, a: 255 }

  // Afterward it goes back to its usual place.
  wait(7s)
  expect is_crow(tab, 1120.0, 212.0)
}

test "the bunting can be caught where it's been let down to, and stays in the hand as it goes up" {
  set_time_limit(3m)
  tab = open_field()
  fling(tab, 0.0, -340.0)
  wait(6s)
  expect not is_painted(tab, 256.0, 261.0) and not is_painted(tab, 256.0, 485.0)
  press_at(tab, 256.0, 440.0)
  drag_to(tab, 256.0, 485.0)
  expect is_painted(tab, 256.0, 485.0)
  wait(13s)
  expect is_painted(tab, 256.0, 485.0)
}

test "the news draws a crowd into the field, and a tent goes up" {
  set_time_limit(3m)
  tab = open_field()
  places = List.filled_by(24, i => (780.0 + F64(i % 12) * 36.0, if i < 12 { 680.0 } else { 800.0 }))
  expect not places.any(((x, y)) => is_crow(tab, x, y))
  expect not is_painted(tab, 928.0, 510.0)
  fling(tab, 400.0, 0.0)
  wait(18s)
  expect is_painted(tab, 928.0, 510.0)
  expect places.any(((x, y)) => is_crow(tab, x, y))
}

test "plucking the bunting throws a crow off its perch, and it comes back" {
  set_time_limit(3m)
  tab = open_field()
  expect is_crow(tab, 544.0, 242.0)
  press_at(tab, 544.0, 290.0)
  drag_to(tab, 544.0, 440.0)
  tab.pointer_up()
  wait(800ms)
  expect not is_crow(tab, 544.0, 242.0)
  expect [20.0, 50.0, 80.0, 110.0, 140.0].any(
    y => [530.0, 537.0, 544.0, 551.0].all(x => is_crow(tab, x, y))
  )
  wait(5s)
  expect is_crow(tab, 544.0, 242.0)
}

test "pressing things at random never breaks the page" {
  set_time_limit(3m)
  tab = open_field()
  tab.run_random_steps(25)
}
