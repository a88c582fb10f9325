import test_tabs { css, wait }
import ../helpers { Silence, bounce, middles, open_creek, open_game, wait_for_replay }
import ../rules/landing { Press }
import ../sounds { Speaker }

with test_tabs, Speaker = Silence {}

test "the first creek is drawn with its stones and its gaps" {
  tab = open_game()
  expect tab.count(css(".scene .stone")) == 4
  expect [1, 3, 5, 7].all(spot => tab.count(css(".stone[data-spot='{spot}']")) == 1)
  expect tab.texts(css(".gap text")) == ["2", "2", "2", "2", "2"]
}

test "the child lands on the stone that's drawn, in the creek and on the map" {
  set_time_limit(120s)
  tab = open_game()
  bounce(tab, [:late, :late, :square])
  wait(1100ms)

  // The child is on the first stone, and the square target is on the second.
  stones = middles(tab, ".scene .stone .top")
  expect middles(tab, ".shadow")[0].is_near(stones[0], 2.0)
  expect middles(tab, ".target.square .ring")[0].is_near(stones[1], 2.0)
  expect middles(tab, ".gap text")[1].is_near((stones[0] + stones[1]) / 2.0, 2.0)

  dots = middles(tab, ".map .stone")
  expect middles(tab, ".map .skin")[0].is_near(dots[0], 2.0)
  expect middles(tab, ".map text")[1].is_near((dots[0] + dots[1]) / 2.0, 2.0)
}

test "on a phone, the child and all three pins are in view when the windows open" {
  set_time_limit(120s)
  tab = open_creek(5)
  tab.resize(360, 640)

  // The strides are 1 2 3 4 5 5, which reach the far bank, and then 6 on the way back.
  for press in [Press.late, :late, :late, :late, :late, :square, :late] {
    bounce(tab, [press])
    wait(650ms)
    expect middles(tab, ".shadow, .ring").all(x => 15.0 < x < 345.0)
  }
}

test "the dog runs to meet the child, who takes the lunchbox on landing" {
  set_time_limit(120s)
  tab = open_creek(5)
  bounce(tab, [:late, :late, :late, :late, :late, :square])

  // The child is bound for spot 16.
  expect tab.attribute(css(".dog"), "style")?.contains("850px") == true
  expect tab.count(css(".dog .lunchbox")) == 1 and tab.count(css(".child .lunchbox")) == 0
  wait(1100ms)
  expect tab.count(css(".dog .lunchbox")) == 0 and tab.count(css(".child .lunchbox")) == 1
}

test "the replay's splash is where the child went in" {
  set_time_limit(120s)
  tab = open_game()
  bounce(tab, [:late, :late, :late])
  wait_for_replay(tab)
  wait(4600ms)
  expect tab.attribute(css(".splash"), "transform") == "translate(100 334)"
}
