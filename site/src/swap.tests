// Crossing a creek from its other bank.
import test_tabs { BrowserTab, css, in_row, role }
import ./helpers {
  Silence, all_saved, bounce, bring_home, child_spot, choose_number, delete_mine, ford_link,
  from_list, is_playing, laid, make_a_creek, open_creek, open_game, open_list, open_with, play_mine,
  press_spots, read_mine, short_link, short_route, swapped_ford_route, swapped_run_up_route, tile,
  wait_for_replay,
}
import ./rules/landing { Press }
import ./rules/levels { Level }
import ./rules/shelf { full_shelf }
import ./sounds { Speaker }

with test_tabs, Speaker = Silence {}

fn open_swapped(number: Int) -> BrowserTab {
  tab = open_creek(number)
  from_list(tab, "Swap banks")
  tab
}

// Reads back the scene's bare stones and its standing moss, counting spots from 1.
fn stones(tab: BrowserTab) -> (List<Int>, List<Int>) {
  (spots_of(tab, ":not(.moss, .sunken)"), spots_of(tab, ".moss"))
}

fn spots_of(tab: BrowserTab, kind: Str) -> List<Int> {
  spots = List.filled_by(42, i => i + 1)
  spots.filter(spot => tab.count(css(".scene .stone{kind}[data-spot='{spot - 1}']")) == 1)
}

fn signs_of_a_swap(tab: BrowserTab) -> List<Bool> {
  [
    tab.has_text(css(".level"), "Banks swapped"),
    tab.is_visible("You're starting from the other bank."),
  ]
}

fn looks_swapped(tab: BrowserTab) -> Bool { not signs_of_a_swap(tab).has(false) }

fn looks_usual(tab: BrowserTab) -> Bool { not signs_of_a_swap(tab).has(true) }

fn is_at_start(tab: BrowserTab, par: Int) -> Bool {
  tab.texts(css(".tally")) == ["0 bounces so far · par {par}"]
    and child_spot(tab) == -4.0
    and not tab.is_visible("Paused")
    and not tab.is_visible(role(:dialog))
}

test "a swapped trip shows its stars, saves none, and leads to the list" {
  set_time_limit(120s)
  tab = open_creek(3)
  saved = all_saved(tab)
  expect is_at_start(tab, 14) and looks_usual(tab)
  from_list(tab, "Swap banks")
  expect is_at_start(tab, 15) and looks_swapped(tab)
  expect stones(tab) == ([2, 5, 9, 14, 18, 21, 23], [])
  for gaps in [".gap text", ".map text"] {
    expect tab.texts(css(gaps)) == ["2", "3", "4", "5", "4", "3", "2", "1"]
  }

  bring_home(tab, swapped_run_up_route)
  expect tab.count(css(".finish .star.won")) == 3 and tab.is_visible("15 bounces, par 15")
  expect tab.texts(css(".finish button")) == ["Choose a creek", "Play again"]
  if each(true, false) { tab.press("space") } else { tab.click("Bounce") }
  expect tab.has_text(tile(3), "Not crossed yet") and all_saved(tab) == saved
}

test "a swapped splash has its replay and its guide, and starting over keeps the swap" {
  set_time_limit(120s)
  tab = open_swapped(3)
  bounce(tab, [:late, :late, :late])
  wait_for_replay(tab)
  expect tab.texts(css(".coach p"))
    == ["You bounced 3, into open water. Square (2) would have kept a way home."]

  if each(true, false) {
    tab.click("Start over")
  } else {
    tab.click("Show me the way")
    expect tab.texts(css(".coach p"))
      == ["The strides from here to home: 2, 3, 4, 5, 4, 5, 5, 5, 5, 4, 5, 4, 5"]
    tab.press("r")
  }

  expect is_at_start(tab, 15) and looks_swapped(tab)
}

test "swapping raises what had sunk, and swapping back gives the creek as it was" {
  set_time_limit(120s)
  tab = open_creek(6)
  bounce(tab, List.filled(5, Press.late) + [:square])
  expect spots_of(tab, ".sunken") == [12]
  from_list(tab, "Swap banks")
  expect is_at_start(tab, 13) and stones(tab) == ([3, 13, 17], [6, 8, 10])

  bounce(tab, [:late, :late])
  open_list(tab)
  expect not tab.is_visible("Swap banks")
  tab.click("Swap back")
  expect is_at_start(tab, 13) and stones(tab) == ([3, 7, 17], [10, 12, 14]) and looks_usual(tab)
  expect tab.texts(css(".coach p"))
    == ["Bare stones can be used both ways. Think about which mossy ones you can spare."]
}

test "choosing the same creek keeps the swap, and a reload or another creek ends it" {
  tab = open_swapped(11)
  bounce(tab, [:late, :late])
  spot = child_spot(tab)
  choose_number(tab, 11)
  expect tab.is_visible("Paused") and looks_swapped(tab) and child_spot(tab) == spot
  expect tab.texts(css(".tally")) == ["2 bounces so far · par 20"]

  tab.reload()
  expect is_playing(tab, "Firefly Ford", 21) and looks_usual(tab)
  from_list(tab, "Swap banks")
  choose_number(tab, 2)
  expect is_playing(tab, "The Long Gap", 13) and looks_usual(tab)
  choose_number(tab, 11)
  expect is_at_start(tab, 21) and looks_usual(tab)
}

test "a creek with no round trip from the other bank says so, and keeps its trip" {
  (number, par) = each((4, 18), (10, 19), (12, 23))
  tab = open_creek(number)
  bounce(tab, [:late, :late])
  (before, saved) = (stones(tab), all_saved(tab))
  from_list(tab, "Swap banks")
  expect tab.has_text(role(:dialog, "These banks can't be swapped"), "has no round trip")
  tab.press("enter")
  expect tab.is_visible("Paused") and tab.texts(css(".tally")) == ["2 bounces so far · par {par}"]
  expect looks_usual(tab) and stones(tab) == before and all_saved(tab) == saved
}

test "a swapped trip over the last wild creek doesn't open the next" {
  set_time_limit(120s)
  tab = open_creek(1)
  tab.store(:local, "pogo-progress", `{"level":15,"stars":[[13,[]],[14,["dry"]]]}`)
  tab.reload()
  saved = all_saved(tab)
  from_list(tab, "Swap banks")
  swapped = Level.numbered(15).swapped() else panic("it has a round trip both ways")
  bring_home(tab, swapped.creek.round_trip)
  tab.press("space")
  expect tab.count(css(".tile")) == 15 and all_saved(tab) == saved
}

fn open_kept_ford() -> BrowserTab {
  tab = open_game(ford_link)
  tab.click("Keep this creek")
  from_list(tab, "Swap banks")
  tab
}

test "once the child is home, playing again or choosing the same creek keeps the swap" {
  set_time_limit(120s)
  tab = open_kept_ford()
  saved = all_saved(tab)
  bring_home(tab, swapped_ford_route)
  if each(true, false) {
    tab.click("Play again")
  } else {
    open_list(tab)
    play_mine(tab, "Ford")
  }

  expect is_at_start(tab, 9) and looks_swapped(tab) and all_saved(tab) == saved
}

test "a swapped link is kept the usual way round, without the swapped trip's stars" {
  set_time_limit(120s)
  tab = open_game(ford_link)
  expect is_playing(tab, "Ford", 7)
  from_list(tab, "Swap banks")
  expect is_playing(tab, "Ford", 9)
  bring_home(tab, swapped_ford_route)
  expect tab.count(css(".finish .star.won")) == 3 and all_saved(tab).is_empty()

  tab.click("Keep this creek")
  open_list(tab)
  expect read_mine(tab) == [("Ford", 0)] and tab.has_text(css(".mine"), "Not crossed yet")
  tab.click("Copy link")
  expect tab.value("Link to Ford").ends_with(ford_link) and tab.is_visible("Swap back")
  tab.reload()
  expect is_playing(tab, "Ford", 7) and looks_usual(tab)
}

test "a reload brings a swapped link back the usual way round" {
  tab = open_game(ford_link)
  from_list(tab, "Swap banks")
  tab.reload()
  expect is_playing(tab, "Ford", 7) and looks_usual(tab)
}

test "a link's stars wait through a swap, and the swapped trip adds none" {
  set_time_limit(120s)
  tab = open_game(short_link)

  // The last press is missed, which costs one star.
  bring_home(tab, short_route[..5])
  expect tab.count(css(".finish .star.won")) == 2
  from_list(tab, "Swap banks")
  bring_home(tab, [:late, :late, :square, :late, :square, :square])
  expect tab.count(css(".finish .star.won")) == 3
  if each(true, false) { from_list(tab, "Swap back") }
  tab.click("Keep this creek")
  open_list(tab)
  expect read_mine(tab) == [("My Creek", 2)]
}

test "a copy has the stones as they now lie, and saving it plays it with no swap" {
  tab = open_kept_ford()
  from_list(tab, "Copy this creek")
  expect tab.is_visible("10 spots") and tab.is_visible("Par 9")
  expect laid(tab) == "wswmmwwsww"
  tab.type("Name", "Drof")
  tab.click("Save and play")
  expect is_playing(tab, "Drof", 9) and looks_usual(tab)

  open_list(tab)
  expect read_mine(tab) == [("Ford", 0), ("Drof", 0)] and tab.is_visible("Swap banks")
  play_mine(tab, "Ford")
  expect is_playing(tab, "Ford", 7)
}

test "Change takes the creek the usual way round, and even a new name ends the swap" {
  tab = open_kept_ford()
  bounce(tab, [:late, :late])
  open_list(tab)
  tab.click(in_row("Ford", "Change"))
  expect laid(tab) == "wwswwmmwsw"
  tab.type("Name", "Dart")
  tab.click("Save and play")
  expect is_playing(tab, "Dart", 7) and is_at_start(tab, 7) and looks_usual(tab)
}

test "a save that's refused keeps the swap and the trip" {
  tab = open_kept_ford()
  bounce(tab, [:late, :late])
  make_a_creek(tab)
  for _ in 0..2 { tab.click("Narrower") }
  press_spots(tab, [3, 6, 6, 7, 7, 9])
  tab.click("Save and play")
  expect tab.has_text(css(".verdict"), "You already have these stones")
  tab.click("Close")
  tab.click("Lose the changes")
  expect tab.texts(css(".tally")) == ["2 bounces so far · par 9"] and looks_swapped(tab)
}

test "a creek that's the same both ways is still only practice when it's swapped" {
  set_time_limit(120s)
  tab = open_with(full_shelf())
  open_list(tab)
  play_mine(tab, "Creek 1")
  saved = all_saved(tab)
  from_list(tab, "Swap banks")
  bring_home(tab, Level.built("5-sssss", "").creek.round_trip)
  expect tab.count(css(".finish .star.won")) == 3 and all_saved(tab) == saved
}

test "deleting the swapped creek ends the swap, but another tab's deleting it doesn't" {
  tab = open_kept_ford()
  is_here = each(true, false)
  deleter = if is_here { tab } else { open_game() }
  open_list(deleter)
  delete_mine(deleter, "Ford")
  deleter.click("Close")
  if is_here {
    expect is_playing(tab, "First Hops", 10) and looks_usual(tab)
  } else {
    expect is_playing(tab, "Ford", 9) and looks_swapped(tab) and tab.is_visible("Keep this creek")
  }
}
