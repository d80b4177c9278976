// What the field looks like as it fills.
import test_tabs { BrowserTab, css, wait }
import ./visitor { color_at, is_painted, open_field }

with test_tabs

// Each tent is known by the middle stripe of its roof.
fn attractions(tab: BrowserTab) -> List<Text> {
  var seen = List<Text>()
  for (x, side) in [(928.0, "right"), (339.0, "left"), (96.0, "far left")] {
    if not is_painted(tab, x, 515.0) { continue }
    stripes = [-6.0, 6.0].map(aside => color_at(tab, x + aside, 515.0))
    seen.push("{if stripes.all(color => color.r > color.b) { "red" } else { "blue" }} tent, {side}")
  }

  if is_painted(tab, 1100.0, 450.0) { seen.push("wheel") }
  if is_painted(tab, 205.0, 375.0) { seen.push("balloon") }
  seen
}

// The parts of three guests in the front row that are in these places.
fn limbs(tab: BrowserTab) -> List<Text> {
  [
    ("head at rest, far left", 35.0, 785.0),
    ("head at rest, right", 1212.0, 788.0),
    ("neck craned right", 1250.0, 810.0),
    ("wing stretched left", 712.0, 808.0),
  ]
    .filter(((_, x, y)) => is_painted(tab, x, y))
    .map(((name, _, _)) => "{name}")
}

test "the fair goes up as the crowd grows, and then the crowd joins in from the right" {
  set_time_limit(10m)
  tents: List<Text> = ["red tent, right", "blue tent, left", "red tent, far left"]
  tab = open_field()
  expect attractions(tab) == []
  for (crowd, fair) in [
    ("21 in the crowd", tents[..1].list()),
    ("60 in the crowd", tents),
    ("Sold out", tents + ["wheel", "balloon"]),
  ] {
    tab.click("Droop")
    wait(20s)
    expect tab.has_text(css(".rating"), crowd) and attractions(tab) == fair
  }

  expect limbs(tab) == ["head at rest, far left", "head at rest, right"]
  tab.click("Lash")
  wait(12200ms)
  expect limbs(tab) == ["head at rest, far left", "neck craned right"]
  wait(7800ms)
  tab.click("Wave")
  wait(12400ms)
  expect limbs(tab) == ["head at rest, far left", "head at rest, right", "wing stretched left"]
}
