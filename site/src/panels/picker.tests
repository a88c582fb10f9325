import test_tabs { BrowserTab, becomes_true, css, role, wait }
import ../app { bounce, child_spot, open_game, splash_in, wait_for_replay }
import ../sounds { Silence, Speaker }
import ./finish { best_route, wait_for_result }

with test_tabs, Speaker = Silence {}

test "C and then Space keeps the trip, and leaves it paused" {
  tab = open_game()
  bounce(tab, [:late, :late, :square])
  tab.press("c")
  expect tab.is_visible(role(:dialog, "Creeks"))
  tab.press("space")
  expect not tab.is_visible(role(:dialog)) and tab.is_visible("Paused")
  expect tab.texts(css(".tally")) == ["3 bounces so far · par 10"]
}

type Stage = waiting | under_way | splashing | replay_begun | replay_seen | nearly_home

fn play_until(tab: BrowserTab, stage: Stage) {
  match stage {
    :waiting => wait(500ms)
    :under_way => bounce(tab, [:late, :late])
    :splashing | :replay_begun | :replay_seen => splash_in(tab)
    :nearly_home => bounce(tab, best_route)
  }

  if stage is :replay_begun | :replay_seen { wait_for_replay(tab) }
  if stage == :replay_seen { wait(3s) }
}

test "until the child is home, choosing the same creek leaves the page just as Close does" {
  set_time_limit(120s)
  tab = open_game()
  play_until(tab, Stage.all[each(0..Stage.all.size)])
  tab.press("c")
  tab.click("Close")
  (screen, spot) = (tab.screen(), child_spot(tab))

  tab.press("c")
  tab.press("space")
  expect tab.screen() == screen and child_spot(tab) == spot
}

test "once the child is home, choosing the same creek starts it afresh" {
  set_time_limit(120s)
  tab = open_game()
  bounce(tab, best_route)
  expect becomes_true(2s, () => tab.is_visible("There and back again"))
  if each(false, true) { wait_for_result(tab) }
  tab.press("c")
  tab.press("space")
  expect tab.has_text(css(".level"), "First Hops") and not tab.is_visible(role(:dialog))
  expect tab.texts(css(".tally")) == ["0 bounces so far · par 10"] and child_spot(tab) == -4.0
}

test "choosing another creek in the middle of a trip opens it" {
  tab = open_game()
  bounce(tab, [:late, :late])
  tab.press("c")
  tab.click(css("[data-level='2']"))
  expect tab.has_text(css(".level"), "The Long Gap") and not tab.is_visible("Paused")
  expect child_spot(tab) == -4.0
}
