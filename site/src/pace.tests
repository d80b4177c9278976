// How fast rumors travel, by the page's own clock.
import test_tabs { BrowserTab, css, wait }
import ./visitor { count_of, open_field, reload, sketches }

with test_tabs

const lash_lines: List<Text> = [
  "He went like this.", "No, like this.", "Like wet laundry.", "Slapped his own face!",
  "Kicked his own rump!", "INTO THE NEXT COUNTY!",
]

// When each fresh bubble, count and rating first appeared, in seconds.
data Stopwatch { tenths: Int = 0, seen: Map<Text, F64> = Map() }

fn words_on(tab: BrowserTab) -> List<Text> {
  tab.texts(css(".bubble:not(.stale), .rating, .scrapbook small"))
    + ["{tab.count(css(".stale"))} old"]
}

fn Stopwatch.run_to(edit self, tab: BrowserTab, seconds: Int) {
  tab.set_frame_rate(10)
  var before = words_on(tab)
  while @tenths < 10 * seconds {
    wait(100ms)
    @tenths += 1
    words = words_on(tab)
    for text in words {
      if not before.has(text) and not @seen.has(text) { @seen[text] = F64(@tenths) / 10.0 }
    }

    before = words
  }

  tab.set_frame_rate(5)
}

fn Stopwatch.expect_at(self, seconds: F64, text: Str) {
  seen = @seen.get(text) else panic("\"{text}\" never came")
  expect (seen - seconds).abs() < 0.2
}

const sold_out = "★☆☆☆☆ Sold out: 100 critics"

fn sell_out(tab: BrowserTab) {
  for _ in 0..3 {
    tab.click("Droop")
    wait(20s)
  }

  expect tab.texts(css(".rating")) == [sold_out] and count_of(tab) == "3 of 17"
}

test "in a sold-out field a lash is hot gossip, but not its encore, nor a wave after a reload" {
  set_time_limit(10m)
  tab = open_field()
  sell_out(tab)
  var lash = Stopwatch {}, encore = Stopwatch {}, wave = Stopwatch {}
  tab.click("Lash")
  lash.run_to(tab, 10)
  for rank, line in lash_lines { lash.expect_at(4.55 + F64(rank), line) }
  lash.expect_at(9.55, "4 of 17")
  wait(10s)

  // The encore's words are up already, so the first is known by making the others old news.
  drawn = sketches(tab)
  visitor.ask_for_encore(tab, :county)
  encore.run_to(tab, 10)
  encore.expect_at(0.7, "5 old")
  for rank in 1..6 { encore.expect_at(0.7 + 1.75 * F64(rank), lash_lines[rank]) }
  expect sketches(tab) == drawn

  reload(tab)
  expect count_of(tab) == "4 of 17" and tab.texts(css(".rating")) == ["No reviews yet"]
  tab.click("Wave")
  wave.run_to(tab, 14)
  wave.expect_at(13.3, "FREE CORN FOREVER!")
}

test "a lash that got its star before the field sold out keeps its pace to the end" {
  set_time_limit(10m)
  tab = open_field()
  for pause in [20s, 20s, 6s] {
    tab.click("Droop")
    wait(pause)
  }

  var watch = Stopwatch { tenths: 460 }
  tab.click("Lash")
  watch.run_to(tab, 60)
  watch.expect_at(48.6, "Frankly, a stretch.")
  watch.expect_at(53.4, sold_out)
  watch.expect_at(59.6, "INTO THE NEXT COUNTY!")
}

test "two pieces of hot gossip keep their distance" {
  set_time_limit(10m)
  tab = open_field()
  sell_out(tab)
  var watch = Stopwatch {}
  for until in [6, 16] {
    tab.click("Lash")
    watch.run_to(tab, until)
  }

  watch.expect_at(9.55, "INTO THE NEXT COUNTY!")
  watch.expect_at(15.55, "HE FLED FROM AN EGG!")
  expect count_of(tab) == "5 of 17"
}

test "a spin is hot gossip on a phone too" {
  set_time_limit(10m)
  tab = open_field()
  tab.resize(390, 800)
  wait(600ms)
  sell_out(tab)
  var watch = Stopwatch {}
  tab.click("Spin")
  watch.run_to(tab, 11)
  watch.expect_at(5.4, "He twirled.")
  watch.expect_at(10.4, "HE DRILLED FOR OIL!")
}
