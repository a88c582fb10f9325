// Playing in several tabs at once.
import test_tabs { css, role }
import ./helpers {
  Silence, bounce, bring_home, choose_number, dash_link, dash_route, first_hops_route, is_playing,
  listed, open_game, open_list, read_mine, rename, short_link, short_route, stars_won, tile,
  wait_for_result,
}
import ./sounds { Speaker }

with test_tabs, Speaker = Silence {}

test "choosing a creek in a second tab neither disturbs the first nor loses its stars" {
  set_time_limit(120s)
  (first, second) = (open_game(), open_game())
  second.click("Choose a creek")
  bounce(first, first_hops_route)
  wait_for_result(first)
  second.click(tile(7))
  expect first.has_text(css(".level"), "First Hops")

  first.reload()
  first.click("Choose a creek")
  expect stars_won(first, 1) == 3
}

test "stars go to the creek that was played, though another tab has since chosen another" {
  set_time_limit(120s)
  (first, second) = (open_game(), open_game())
  choose_number(second, 7)
  bounce(first, first_hops_route)
  wait_for_result(first)

  second.click("Choose a creek")
  expect stars_won(second, 1) == 3
  expect second.has_text(tile(7), "Not crossed yet")
}

test "a link's stars aren't lost if another tab keeps it" {
  set_time_limit(120s)
  (first, second) = (open_game(short_link), open_game(short_link + "&name=Second"))
  bring_home(first, short_route)
  second.click("Keep this creek")
  open_list(first)
  expect read_mine(first) == [("Second", 3)] and first.texts(css(".level span")) == ["Second"]
}

test "a tab that slept through another's save catches up before it changes My creeks" {
  set_time_limit(120s)
  tab = open_game(dash_link)
  bring_home(tab, dash_route)
  tab.store(:local, "pogo-creeks", `{"creeks":[{"name":"Dart","code":"4-ssss"}]}`, is_heard: false)
  tab.click("Keep this creek")
  expect tab.has_text(role(:dialog), "You already have these stones, as “Dart”.")
  tab.click("Close")
  expect tab.texts(css(".level span")) == ["Dart"] and tab.address() == "/?creek=4-ssss&name=Dart"
  expect not tab.is_visible("Keep this creek") and listed(tab) == [("Dart", 3)]
}

test "a reload opens the creek that was just saved, after a failed save and then another tab's" {
  (first, second) = (open_game(dash_link), open_game())
  first.click("Keep this creek")
  first.set_storage_full(true)
  choose_number(first, 1)
  first.set_storage_full(false)
  choose_number(second, 3)

  rename(first, "Dash", "Dart")
  first.reload()
  expect is_playing(first, "Dart", 6)
}
