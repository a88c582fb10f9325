import test_tabs { BrowserTab, becomes_true, css, wait }
import ../helpers { Silence, bounce, far_from_the_moss, middles, open_creek, wait_for_replay }
import ../rules/landing { Press }
import ../sounds { Speaker }

with test_tabs, Speaker = Silence {}

// In creek 5 this sinks the stones at 2 and 6, and is lost on leaving 6 for 11.
const over_the_pairs: List<Press> = [:late, :late, :late, :late, :late, :early, :late, :early]

fn marked_in(tab: BrowserTab, part: Str) -> List<Int> {
  List
    .filled_by(42, spot => spot)
    .filter(spot => tab.count(css("{part} .marked[data-spot='{spot}']")) == 1)
}

test "the stone that the replay blames is marked for as long as its words are shown" {
  set_time_limit(120s)
  tab = open_creek(5)
  bounce(tab, over_the_pairs)
  expect becomes_true(5s, () => tab.is_visible("Rewinding")) and tab.count(css(".diamond")) == 0

  wait_for_replay(tab)
  expect tab.texts(css(".legend")) == ["Raising the marked stone would give a way home."]
  for _ in 0..3 {
    expect marked_in(tab, ".scene") == [6] and marked_in(tab, ".map") == [6]
    wait(2800ms)
  }

  tab.click(each("Try from here", "Show me the way", "Start over"))
  expect tab.count(css(".diamond, .legend")) == 0
}

test "a mark is drawn on its stone, and needs no pointer while it's in view" {
  set_time_limit(120s)
  tab = open_creek(5)
  bounce(tab, over_the_pairs)
  wait_for_replay(tab)
  wait(1500ms)
  tab.resize(360, 640)
  expect middles(tab, ".scene .marked")[0].is_near(middles(tab, ".scene .stone .top")[2], 1.0)
  expect middles(tab, ".map .diamond")[0].is_near(middles(tab, ".map :is(.moss, .sunken)")[2], 1.0)
  expect middles(tab, ".pointer").all(x => x < -30.0 or x > 390.0)
}

test "the scene points toward marked stones that are out of view" {
  set_time_limit(120s)
  tab = open_creek(12)
  bounce(tab, far_from_the_moss)
  wait_for_replay(tab)
  wait(1500ms)
  expect tab.texts(css(".legend")) == ["Raising the marked stones would give a way home."]
  expect marked_in(tab, ".scene") == [6, 10, 15, 31] and marked_in(tab, ".map") == [6, 10, 15, 31]

  tab.resize(360, 640)
  expect middles(tab, ".scene .marked").all(x => x < 0.0)
  expect 0.0 < middles(tab, ".to-left")[0] < 50.0 and middles(tab, ".to-right")[0] > 390.0
}
