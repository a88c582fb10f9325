import json
import test_tabs { css, role }
import ../helpers {
  Silence, all_saved, bounce, bring_home, is_playing, open_game, open_list, open_with, play_mine,
  read_mine, short_link, short_route, tile, twin_link, twin_route, wait_for_replay,
}
import ../rules/shelf { full_shelf }
import ../sounds { Speaker }

with test_tabs, Speaker = Silence {}

test "a linked creek is kept with its stars, and its link then opens mine" {
  set_time_limit(120s)
  tab = open_game(twin_link)
  open_list(tab)
  expect read_mine(tab).is_empty()
  tab.click("Close")
  bring_home(tab, twin_route)
  tab.click("Keep this creek")
  expect tab.is_visible("Kept in My creeks") and tab.is_visible("Lunch is home!")

  tab.reload()
  expect is_playing(tab, "Twin", 10) and tab.address() == "/"
  saved = all_saved(tab)
  tab.visit(twin_link.replace("Twin", "Other"))
  expect is_playing(tab, "Twin", 10) and not tab.is_visible("Keep this creek")
  open_list(tab)
  expect read_mine(tab) == [("Twin", 3)] and all_saved(tab) == saved
  expect tab.has_text(tile(5), "Not crossed yet")
}

test "keeping a creek keeps the trip, and the stars of every trip since it was opened" {
  set_time_limit(120s)
  tab = open_game(short_link)

  // The first trip has a wobble, and the second a splash.
  bring_home(tab, short_route[..5])
  tab.click("Play again")
  bounce(tab, [:late, :late, :square])
  wait_for_replay(tab)
  tab.click("Show me the way")
  bring_home(tab, short_route[2..])
  expect tab.count(css(".finish .won")) == 2

  tab.click("Play again")
  bounce(tab, [:late, :late])
  tab.click("Keep this creek")
  expect tab.texts(css(".tally")) == ["2 bounces so far · par 6"]
  open_list(tab)
  expect read_mine(tab) == [("My Creek", 3)]
}

test "a link's stars don't follow the player to another creek" {
  set_time_limit(120s)
  tab = open_with(full_shelf())
  tab.visit(short_link)
  bring_home(tab, short_route)
  open_list(tab)
  play_mine(tab, "Creek 1")

  // Another tab's save is when any stars that are waiting get recorded.
  tab.store(:local, "pogo-creeks", json.encode(full_shelf()) + " ")
  open_list(tab)
  expect read_mine(tab).all(((_, stars)) => stars == 1)
}

test "with 30 creeks kept, a link plays but can't be kept" {
  tab = open_with(full_shelf())
  saved = all_saved(tab)
  tab.visit(twin_link)
  tab.click("Keep this creek")
  expect tab.has_text(role(:dialog, "This creek can't be kept"), "My creeks is full, at 30.")
  tab.click("Close")
  expect is_playing(tab, "Twin", 10) and all_saved(tab) == saved
}
