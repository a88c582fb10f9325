import test_tabs { becomes_true, css, wait }
import ../helpers {
  Silence, bounce, chosen_in_replay, open_creek, resume_at_creek, wait_for_replay,
}
import ../rules/landing { Press }
import ../sounds { Speaker }

with test_tabs, Speaker = Silence {}

// Soft Spots has mossy stones at 2, 3, 6, 7, 10 and 11, and its far bank is at 14. This trip lands
// on 2, 6, 10 and 14, and then keeps its stride of 4 and comes down on sunken 10.
const straight_back: List<Press> = [:late, :late, :late, :late, :square, :square, :square]

test "a used stone sinks, in the creek and on the map, and its two gaps become one" {
  tab = open_creek(5)
  expect tab.texts(css(".gap text")) == ["3", "1", "3", "1", "3", "1", "3"]
  expect tab.texts(css(".tally")) == ["0 bounces so far · par 10"]
  bounce(tab, straight_back[..3])
  expect tab.count(css(".sunken")) == 0
  bounce(tab, [:late])
  expect tab.count(css(".sunken[data-spot='2']")) == 1 and tab.count(css(".map .sunken")) == 1
  expect tab.texts(css(".gap text")) == ["4", "3", "1", "3", "1", "3"]
  expect tab.texts(css(".map text")) == ["4", "3", "1", "3", "1", "3"]
}

test "the replay leaves sunk the stones that had sunk, and the guide avoids them" {
  set_time_limit(120s)
  tab = open_creek(5)
  bounce(tab, straight_back)
  wait_for_replay(tab)
  expect tab.texts(css(".coach p"))
    == ["You bounced 4, onto a stone that had sunk. Early (3) would have kept a way home."]
  expect tab.count(css(".scene .sunken")) == 3

  tab.click("Show me the way")
  expect tab.texts(css(".coach p")) == ["The strides from here to home: 3, 4, 4, 4"]
  for press in [Press.early, :late, :square, :square] {
    expect tab.count(css(".pin .tick")) == 1 and tab.count(css(".target.{press.name} .tick")) == 1
    bounce(tab, [press])
  }

  expect becomes_true(5s, () => tab.is_visible("Lunch is home!"))
  expect tab.texts(css(".finish small")) == ["1 splash", "0 wobbles", "10 bounces, par 10"]
}

test "the ticks go once the child strays from the guide" {
  set_time_limit(120s)
  tab = open_creek(5)
  bounce(tab, straight_back)
  wait_for_replay(tab)
  tab.click("Show me the way")
  bounce(tab, [:early, :square])
  expect tab.count(css(".pin .tick")) == 0 and not tab.is_visible("Follow the green ticks")
}

test "a trip that splashes on the way back may have been lost on the way out" {
  set_time_limit(120s)

  // The landings in the creek are 2, 6 and 11 going out, and then 10 and sunken 6 coming back.
  tab = open_creek(5)
  bounce(tab, [:late, :late, :late, :late, :late, :early, :late, :early])
  wait_for_replay(tab)
  expect tab.texts(css(".coach h2")) == ["Last chance: 4 bounces before the splash"]
  expect tab.texts(css(".coach p")) == [
    "You bounced 5, and the moss that sank left no way back. Square (4) would have kept a way home.",
  ]
  expect tab.count(css("path.trail[d*='Q']")) == 4

  // The child is back on the way to 6 with no lunchbox, and only the stone at 2 is still under.
  tab.click("Try from here")
  expect tab.texts(css(".tally")) == ["4 bounces so far · par 10"]
  expect tab.count(css(".scene .sunken")) == 1 and tab.count(css(".sunken[data-spot='2']")) == 1
  expect tab.count(css(".dog .lunchbox")) == 1 and tab.count(css(".child .lunchbox")) == 0
  expect tab.count(css(".pin .tick")) == 0
}

test "the replay doesn't blame sunken moss when none has sunk" {
  set_time_limit(120s)

  // The child lands on -3, -2 and -1, and then in the water at 1, without touching a stone.
  tab = resume_at_creek(22)
  bounce(tab, [:late, :square, :square, :late])
  expect becomes_true(2s, () => tab.is_visible("Splash!")) and tab.count(css(".sunken")) == 0
  wait_for_replay(tab)
  expect tab.texts(css(".coach p")) == [
    "You bounced 1, and any way home needed a mossy stone twice. Late (2) would have kept a way home.",
  ]
}

test "the replay doesn't blame sunken moss that would have been no help" {
  set_time_limit(120s)

  // The stones at 2 and 4 sink, but a stride of 2 at 4 has no way home even if both stand firm.
  tab = open_creek(7)
  bounce(tab, [:late, :late, :late, :early, :early])
  wait_for_replay(tab)
  expect tab.texts(css(".coach p")) == [
    "You bounced 2, and any way home needed a mossy stone twice. Late (4) would have kept a way home.",
  ]
}

test "the replay says when a stride was too short, or a stop lost the run-up" {
  set_time_limit(120s)
  (mistake, reason) = each(
    (Press.square, "You bounced 1, and after that no strides fitted the gaps."),
    (Press.early, "You slowed to a stop, and lost the run-up that you needed."),
  )

  // The first stone is at 2, which only a stride of 3 from -1 can reach.
  tab = open_creek(5)
  bounce(tab, [:late, mistake, :late])
  wait_for_replay(tab)
  expect tab.texts(css(".coach p")) == ["{reason} Late (2) would have kept a way home."]
}

test "a rest isn't one of the bounces between the last chance and the splash" {
  set_time_limit(120s)

  // The child moves to -3, which is the last chance, rests there, and then moves to -2 and 0.
  tab = open_creek(5)
  bounce(tab, [:late, :early] + List.filled(each(0, 2), Press.square) + [:late, :late])
  expect tab.texts(css(".tally")) == ["3 bounces so far · par 10"]
  wait_for_replay(tab)
  expect tab.texts(css(".coach h2")) == ["Last chance: 2 bounces before the splash"]
  tab.click("Try from here")
  expect tab.texts(css(".tally")) == ["1 bounce so far · par 10"]
}

test "a rest on moss is a splash with no bounce to count" {
  set_time_limit(120s)
  tab = resume_at_creek(87)
  bounce(tab, [:late, :late, :early, :early])
  wait_for_replay(tab)
  expect tab.texts(css(".coach h2")) == ["Last chance: just before the splash"]
  expect tab.texts(css(".coach p")) == [
    "You bounced on the spot, and the moss sank under you. Late (2) would have kept a way home.",
  ]
}

test "a missed press is called a miss in the replay, and isn't shown as a choice" {
  set_time_limit(120s)
  tab = open_creek(5)
  bounce(tab, [:late, :late])
  wait(1600ms)
  tab.press("space")
  expect tab.texts(css(".callout")) == ["Too late!"]
  wait_for_replay(tab)
  expect tab.texts(css(".coach p")) == [
    "You missed the press. You bounced 2, into open water. Late (3) would have kept a way home.",
  ]
  expect chosen_in_replay(tab) == [] and tab.count(css(".diamond")) == 0
}

test "a square press that makes the same bounce is shown as chosen" {
  set_time_limit(120s)
  tab = open_creek(5)
  bounce(tab, [:late, :late, :square])
  wait_for_replay(tab)
  expect tab.texts(css(".coach p"))
    == ["You bounced 2, into open water. Late (3) would have kept a way home."]
  expect chosen_in_replay(tab) == ["square window", "square target"]
}
