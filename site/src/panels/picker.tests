import test_tabs { css, role }
import ../app { bounce, open_game }
import ../sounds { Silence, Speaker }

with test_tabs, Speaker = Silence {}

test "C and then Space keeps the trip, and leaves it paused" {
  tab = open_game()
  bounce(tab, [:late, :late, :square])
  tab.press("c")
  expect tab.is_visible(role(:dialog, "Creeks"))
  tab.press("space")
  expect not tab.is_visible(role(:dialog)) and tab.is_visible("Paused")
  expect tab.texts(css(".tally")) == ["3 bounces so far · par 10"]
}
