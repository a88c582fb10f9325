import test_tabs { becomes_true, css, wait }
import ./helpers {
  Silence, bounce, child_spot, first_hops_route, open_game, tile, wait_for_replay, wait_for_result,
}
import ./rules/landing { Press }

with test_tabs, Speaker = Silence {}

test "on a device that stutters, each window still stays lit for several frames" {
  tab = open_game()
  tab.click("Quick pace")
  tab.set_frame_rate(2)
  for press in Press.all {
    expect becomes_true(20s, () => tab.count(css(".window.{press.name}.lit")) == 1)
    wait(1s)
    expect tab.count(css(".window.{press.name}.lit")) == 1
  }
}

test "a dialog holds the replay still" {
  tab = open_game()
  bounce(tab, [:late, :late, :late])
  wait_for_replay(tab)
  tab.press("?")
  spot = child_spot(tab)
  wait(1s)
  expect child_spot(tab) == spot

  tab.press("escape")
  wait(1s)
  expect child_spot(tab) > spot
}

test "trying again from a paused replay ends the pause" {
  tab = open_game()
  bounce(tab, [:late, :late, :late])
  wait_for_replay(tab)
  tab.press("p")
  expect tab.is_visible("Paused")
  tab.click("Try from here")
  expect not tab.is_visible("Paused") and tab.texts(css(".stride")) == ["2"]
}

test "fetching the lunchbox earns nothing until it's home" {
  tab = open_game()
  bounce(tab, first_hops_route[..8])
  expect tab.is_visible("Got it! Now bring it home")
  tab.click("Choose a creek")
  expect tab.has_text(tile(1), "Not crossed yet")
}

test "a key that's pressed just after coming home neither skips the result nor pauses it" {
  set_time_limit(120s)
  tab = open_game()
  bounce(tab, first_hops_route)
  expect becomes_true(2s, () => tab.is_visible("There and back again"))
  wait(400ms)
  tab.press("space")
  tab.press("p")
  wait_for_result(tab)
  expect tab.has_text(css(".level"), "First Hops") and not tab.is_visible("Paused")
}
