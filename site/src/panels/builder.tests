import test_tabs { BrowserTab, css, role, wait }
import ../helpers {
  Silence, bounce, bring_home, change, child_spot, dash_link, dash_route, from_list, is_playing,
  laid, listed, make_a_creek, open_creek, open_game, open_list, open_with, press_spots, read_mine,
  rename, short_link, twin_link, twin_route, wait_for_replay,
}
import ../rules/landing { Press }
import ../rules/shelf { full_shelf }
import ../sounds { Speaker }

with test_tabs, Speaker = Silence {}

fn click_times(tab: BrowserTab, button: Str, times: Int) {
  for _ in 0..times { tab.click(button) }
}

fn verdict(tab: BrowserTab) -> Text { tab.texts(css(".verdict h3")).join("|") }

fn marked(tab: BrowserTab) -> List<Text> { tab.texts(css(".marked .face")) }

test "the verdict and its mark follow every change" {
  tab = open_game()
  make_a_creek(tab)
  expect laid(tab) == "wwwwwwwwwwww" and tab.texts(css(".ruler small")) == ["13"]
  for _ in 0..2 {
    expect verdict(tab) == "Nobody can reach the far bank" and marked(tab) == ["Near bank"]
    expect tab.is_disabled("Save and play") and tab.has_text(css(".verdict"), "marks the near bank")
    press_spots(tab, [4])
  }

  expect tab.is_visible("Spot 4: mossy")
  press_spots(tab, [4, 3, 7])
  expect marked(tab) == ["7"] and tab.has_text(css(".verdict"), "marks stone 7, the furthest")
  press_spots(tab, [11])
  expect verdict(tab) == "Par 10" and marked(tab) == [] and tab.is_enabled("Save and play")
  expect tab.texts(css(".ruler small")) == ["3", "4", "4", "2"]
  click_times(tab, "Narrower", 2)
  expect verdict(tab) == "Par 8"
  click_times(tab, "Wider", 2)
  expect laid(tab) == "wwswwwswwwww" and marked(tab) == ["7"]
}

test "the width stops at 4 and at 42" {
  tab = open_game()
  make_a_creek(tab)
  (button, presses, width) = each(("Narrower", 8, 4), ("Wider", 30, 42))
  click_times(tab, button, presses)
  tab.press("enter")
  expect laid(tab).size == width and tab.texts(css("output")) == ["{width} spots"]
}

test "the arrows, Home and End move among the spots, and stop at each end" {
  tab = open_game()
  make_a_creek(tab)
  tab.focus(css("#spot-5"))
  for (key, spot) in [("left", 4), ("home", 1), ("left", 1), ("end", 12), ("right", 12)] {
    tab.press(key)
    expect tab.is_focused(css("#spot-{spot}"))
  }
}

test "moss that leaves no way back is marked" {
  tab = open_game()
  make_a_creek(tab)
  press_spots(tab, [3, 7, 7, 11, 11])
  expect verdict(tab) == "The moss leaves no way back" and marked(tab) == ["7", "11"]
  expect tab.is_visible("Making the marked stones bare (7, 11) would give a round trip.")
  expect tab.is_disabled("Save and play") and tab.is_visible("Spot 7: mossy, marked")
  press_spots(tab, [11, 11])
  expect marked(tab) == ["7"]
}

test "a copy has nothing sunk, and closing it asks first and leaves the trip paused" {
  tab = open_creek(5)
  bounce(tab, [:late, :late, :late, :late, :square])
  open_list(tab)
  spot = child_spot(tab)
  tab.click("Copy this creek")
  expect laid(tab) == "wwmmwwmmwwmmww" and verdict(tab) == "Par 10"
  press_spots(tab, [12])
  expect marked(tab) == ["11"]

  tab.press("escape")
  tab.click("Keep building")
  expect laid(tab) == "wwmmwwmmwwmwww"
  tab.click("Close")
  tab.click("Lose the changes")
  wait(2s)
  expect tab.is_visible("Paused") and not tab.is_visible(role(:dialog)) and child_spot(tab) == spot
  expect tab.texts(css(".tally")) == ["5 bounces so far · par 10"]
    and tab.count(css(".map .sunken")) == 2
}

test "closing asks only if the stones or the name differ from what they were" {
  tab = open_game()
  make_a_creek(tab)
  press_spots(tab, [2, 2, 2])
  name = each("", "  ", "Brook")
  tab.type("Name", name)
  tab.click("Close")
  expect tab.is_visible("Lose your changes?") == (name == "Brook")
  expect tab.is_visible(css(".builder")) == (name == "Brook")
}

test "the builder's keys never reach the game" {
  tab = open_game()
  bounce(tab, [:late, :late])
  make_a_creek(tab)
  tab.type("Name", "Three Steps? cpm")
  for key in ["r", "p", "c", "m", "?", "space"] { tab.press_in(css("#spot-1"), key) }
  expect tab.value("Name") == "Three Steps? cpm" and laid(tab).starts_with("sw")
  tab.click("Close")
  tab.click("Lose the changes")
  expect tab.is_visible("Paused") and tab.texts(css(".tally")) == ["2 bounces so far · par 10"]
  expect tab.is_visible("Turn the sound off")
}

test "Escape never loses the work without a yes, and Space then resumes the trip" {
  tab = open_game()
  bounce(tab, [:late, :late])
  make_a_creek(tab)
  press_spots(tab, [3])
  for _ in 0..5 { tab.press("escape") }
  expect tab.is_visible("Lose your changes?") and laid(tab) == "wwswwwwwwwww"
  tab.press_in("Lose the changes", "enter")
  tab.press("space")
  expect not tab.is_visible("Paused") and not tab.is_visible(role(:dialog))
  expect tab.texts(css(".tally")) == ["2 bounces so far · par 10"]
}

test "a damaged creek can be mended" {
  tab = open_game()
  tab.store(:local, "pogo-creeks", `{"creeks":[{"name":"Bent","code":"12-wwswwwmwwwsw"}]}`)
  change(tab, "Bent")
  expect marked(tab) == ["7"]
  press_spots(tab, [7, 7])
  tab.click("Save and play")
  expect is_playing(tab, "Bent", 10) and listed(tab) == [("Bent", 0)]
}

test "a name stops at 20 characters, and a blank one is My Creek" {
  (typed, name) = each(
    ("  ", "My Creek"),
    (" Brook ", "Brook"),
    ("W".repeat(23), "W".repeat(20)),
    ("Nineteen characters and more", "Nineteen characters"),
  )
  tab = open_game()
  make_a_creek(tab)
  expect tab.attribute("Name", "placeholder") == "My Creek"
  press_spots(tab, [3, 7, 11])
  tab.type("Name", typed)
  expect tab.value("Name") == typed.first_bytes(20)
  tab.click("Save and play")
  expect is_playing(tab, name, 10)
}

// Presses each key in turn, wherever the caret is.
fn press_keys(tab: BrowserTab, text: Str) {
  for key in text.chars {
    tab.press(if key == ' ' { "space" } else { "{key}" })
  }
}

test "a full name takes only what fits of what's typed or pasted inside it" {
  set_time_limit(120s)
  tab = open_game()
  make_a_creek(tab)
  tab.type("Name", "Lunchbox Crossing")
  tab.press("home")
  press_keys(tab, "Tricky ")
  expect tab.value("Name") == "TriLunchbox Crossing"
  for _ in 0..7 { tab.press("backspace") }
  expect tab.value("Name") == "Lunchbox Crossing"

  tab.paste("Name", "Tricky ")
  expect tab.value("Name") == "TriLunchbox Crossing"
  tab.press("shift+home")
  press_keys(tab, "My ")
  expect tab.value("Name") == "My Lunchbox Crossing"
}

test "the caret stays after what fitted, among accents and emoji too" {
  set_time_limit(120s)
  (frog, accented, astronaut) = ("🐸", "e\u{301}", "👩\u{200d}🚀")
  (selected, fitting) = each((0, ""), (2, frog + accented))
  tab = open_game()
  make_a_creek(tab)
  tab.paste("Name", accented + astronaut.repeat(19))
  for key in ["home", "right", "right"] + List.filled(selected, "shift+right") { tab.press(key) }
  tab.paste("Name", frog + accented + frog)
  expect tab.value("Name") == accented + astronaut + fitting + astronaut.repeat(18 - selected)
  for key in ["shift+end", "delete"] { tab.press(key) }
  expect tab.value("Name") == accented + astronaut + fitting
}

const steps_route: List<Press> = List.filled(4, Press.late) + List.filled(6, Press.square)

fn build_three_steps() -> BrowserTab {
  tab = open_game()
  make_a_creek(tab)
  press_spots(tab, [3, 7, 11])
  tab.type("Name", "Three Steps")
  tab.click("Save and play")
  tab
}

test "a built creek plays like any other, and its stars are its own" {
  set_time_limit(120s)
  tab = build_three_steps()
  expect not tab.is_visible("Paused")
  bounce(tab, List.filled(5, Press.late))
  wait_for_replay(tab)
  expect tab.texts(css(".coach p"))
    == ["You bounced 5, into open water. Square (4) would have kept a way home."]
  tab.click("Start over")
  bring_home(tab, steps_route)
  expect tab.count(css(".finish .won")) == 3 and tab.is_visible("10 bounces, par 10")

  tab.reload()
  expect is_playing(tab, "Three Steps", 10)
  open_list(tab)
  expect read_mine(tab) == [("Three Steps", 3)] and tab.count(css("[data-level] .star")) == 0
  expect tab.count(css("[data-level]")) == 13
  tab.click("Copy link")
  expect tab.copied()?.ends_with("/?creek=12-wwswwwswwwsw&name=Three%20Steps") == true
}

test "a new name keeps the stars and the trip, and new stones clear both after a warning" {
  set_time_limit(120s)
  tab = build_three_steps()
  bring_home(tab, steps_route)
  tab.click("Play again")
  bounce(tab, [:late, :late])
  rename(tab, "Three Steps", "Tom & Jo <3")
  expect is_playing(tab, "Tom & Jo <3", 10) and listed(tab) == [("Tom & Jo <3", 3)]

  change(tab, "Tom & Jo <3")
  press_spots(tab, [5, 5, 5])
  expect tab.count(css(".verdict .warning")) == 0
  tab.click("Save and play")
  expect listed(tab) == [("Tom & Jo <3", 3)] and tab.has_text(css(".tally"), "2 bounces")

  change(tab, "Tom & Jo <3")
  click_times(tab, "Narrower", 2)
  expect tab.texts(css(".verdict .warning")) == ["Saving these stones loses this creek's 3 stars."]
  tab.click("Save and play")
  expect tab.texts(css(".tally")) == ["0 bounces so far · par 8"] and not tab.is_visible("Paused")
  tab.reload()
  expect is_playing(tab, "Tom & Jo <3", 8)
  open_list(tab)
  expect read_mine(tab).size == 1 and tab.has_text(css(".mine .tile"), "Not crossed yet")
}

test "renaming a creek whose child is home starts it afresh, with its stars" {
  set_time_limit(120s)
  tab = open_game(dash_link)
  tab.click("Keep this creek")
  bring_home(tab, dash_route)
  rename(tab, "Dash", "Dart")
  expect not tab.is_visible("Lunch is home!") and is_playing(tab, "Dart", 6)
  expect tab.texts(css(".tally")) == ["0 bounces so far · par 6"] and listed(tab) == [("Dart", 3)]
}

test "the same stones as another of My creeks are refused by its name" {
  tab = open_game(twin_link)
  tab.click("Keep this creek")
  make_a_creek(tab)
  click_times(tab, "Wider", 2)
  press_spots(tab, [3, 3, 4, 4, 7, 7, 8, 8, 11, 11, 12, 12])
  tab.click("Save and play")
  expect tab.texts(css(".verdict .danger"))
    == ["Not saved. You already have these stones, as “Twin”."]
  press_spots(tab, [1])
  expect tab.count(css(".verdict .danger")) == 0
  tab.click("Save and play")
  expect listed(tab) == [("Twin", 0), ("My Creek", 0)]
}

test "saving a linked creek's own stones keeps its stars" {
  set_time_limit(120s)
  tab = open_game(twin_link)
  bring_home(tab, twin_route)
  from_list(tab, "Copy this creek")
  tab.click("Save and play")
  expect listed(tab) == [("Twin", 3)] and tab.address() == "/"
}

test "another creek that's changed to a linked creek's stones takes neither its trip nor its stars" {
  set_time_limit(120s)
  tab = open_game(short_link)
  tab.click("Keep this creek")
  tab.visit(dash_link)
  bring_home(tab, dash_route)
  tab.click("Play again")
  bounce(tab, [:late, :late])
  change(tab, "My Creek")
  press_spots(tab, [1, 2, 4])
  tab.click("Save and play")
  expect tab.texts(css(".tally")) == ["0 bounces so far · par 6"] and tab.address() == "/"
  expect is_playing(tab, "My Creek", 6) and listed(tab) == [("My Creek", 0)]
}

test "a 31st creek is refused and stays in the builder, but one of the 30 can be changed" {
  tab = open_with(full_shelf())
  make_a_creek(tab)
  press_spots(tab, [3, 7, 11])
  tab.click("Save and play")
  expect tab.has_text(css(".verdict"), "My creeks is full, at 30.") and laid(tab) == "wwswwwswwwsw"
  tab.click("Close")
  tab.click("Lose the changes")

  change(tab, "Creek 2")
  press_spots(tab, [1])
  tab.click("Save and play")
  expect listed(tab) == List.filled_by(30, i => ("Creek {i + 1}", if i == 1 { 0 } else { 1 }))
}

test "a trip's stars don't go to the stones that another tab has put in their place" {
  set_time_limit(120s)
  first = build_three_steps()
  second = open_game()
  change(second, "Three Steps")
  click_times(second, "Narrower", 2)
  second.click("Save and play")
  bring_home(first, steps_route)
  expect listed(second) == [("Three Steps", 0)]

  first.click("Keep this creek")
  expect listed(second) == [("Three Steps", 0), ("Three Steps", 3)]
}

test "a change isn't lost if another tab deletes that creek meanwhile" {
  first = build_three_steps()
  change(first, "Three Steps")
  first.type("Name", "Saved anyway")
  second = open_game()
  from_list(second, "Delete")
  second.click(css(".confirm .danger"))
  first.click("Save and play")
  expect read_mine(second) == [("Saved anyway", 0)]
}
