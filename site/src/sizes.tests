// What can be seen and read on each size of screen, from the smallest that README.md supports.
// Buttons are larger on a touch screen, so that's the harder case.
import json
import test_tabs { BoundingBox, BrowserTab, css, wait }
import ./helpers {
  Silence, bounce, bring_home, expect_to_stand_apart, far_from_the_moss, first_hops_route,
  ford_link, is_playing, open_creek, open_game, short_link, short_route, splash_in,
  swapped_ford_route, swapped_run_up_route, wait_for_replay, wait_for_result,
}
import ./rules/landing { Press }
import ./rules/shelf { Kept, full_shelf }
import ./sounds { Speaker }

with test_tabs, Speaker = Silence {}

// These are phones either way up, the windows just past each change of layout, and laptops.
const sizes: List<(Int, Int)> = [
  (360, 640), (390, 800), (568, 320), (640, 360), (740, 360), (932, 430), (568, 500), (705, 481),
  (768, 1024), (1366, 650), (1280, 800),
]

fn is_within(inner: BoundingBox, outer: BoundingBox) -> Bool {
  outer.x <= inner.x
    and inner.x + inner.width <= outer.x + outer.width + 0.5
    and outer.y <= inner.y
    and inner.y + inner.height <= outer.y + outer.height + 0.5
}

// Resizes the window, and expects every part to be in it, and none to cover another.
fn expect_to_fit(tab: BrowserTab, width: Int, height: Int, parts: Str) {
  tab.resize(width, height)
  window = BoundingBox { x: 0.0, y: 0.0, width: F64(width), height: F64(height) }
  boxes = tab.bounding_boxes(css(parts))
  for i, box in boxes {
    expect is_within(box, window) and not boxes[..i].any(other => other.overlaps(box))
  }
}

const game_parts = "button, .map, .coach h2, .coach p, .coach small"

test "the first screen fits without scrolling, with a mouse or a touch screen" {
  set_time_limit(120s)
  tab = open_game(is_by_touch: each(false, true))
  for (width, height) in sizes {
    expect_to_fit(tab, width, height, game_parts)
    expect not tab.overflows_horizontally(css("html"))
  }
}

// Each blames moss. The second has two saving presses and the third a miss, which take more words.
const wordy_splashes: List<(Int, List<Press>)> = [
  (5, List.filled(5, Press.late) + [:early, :late, :early]),
  (7, List.filled(5, Press.late) + [:early, :early, :early, :late, :late]),
  (12, far_from_the_moss),
]

test "a replay's words, its buttons and the meter fit without scrolling" {
  set_time_limit(120s)
  (creek, presses) = wordy_splashes[each(0..wordy_splashes.size)]
  tab = open_creek(creek, is_by_touch: true)
  bounce(tab, presses)
  wait_for_replay(tab)
  for (width, height) in sizes { expect_to_fit(tab, width, height, game_parts) }
}

test "a trip fits too, with numbers that can be read and labels that stand apart" {
  set_time_limit(120s)
  tab = open_creek(each(6, 12), is_by_touch: true)
  bounce(tab, [:late, :late])
  wait(200ms)
  tab.press("space")
  for (width, height) in sizes {
    expect_to_fit(tab, width, height, game_parts)

    // A line of 12px type is 14px high.
    numbers = tab.bounding_boxes(css(".pin text, .gap text, .callout"))
    expect numbers.all(number => number.height >= 14.0)

    labels = tab.bounding_boxes(css(".meter small"))
    for i in 1..labels.size {
      expect labels[i].x - labels[i - 1].x - labels[i - 1].width >= 4.0
    }
  }
}

test "the result fits, and hides neither the cheering child nor the meter" {
  set_time_limit(120s)
  tab = open_creek(1, is_by_touch: true)
  bounce(tab, first_hops_route)
  wait_for_result(tab)
  expect_result_to_fit(tab)
}

fn expect_result_to_fit(tab: BrowserTab) {
  wait(1s)
  for (width, height) in sizes {
    expect_to_fit(tab, width, height, "header button, .child, .finish, .meter")
    card = tab.bounding_box(css(".finish"))
    expect tab.bounding_boxes(css(".finish :is(h2, li, button)")).all(part => is_within(part, card))
  }
}

test "at the top of the highest bounce, neither the toolbar nor a callout hides the child's head" {
  set_time_limit(120s)
  tab = open_creek(5, is_by_touch: true)
  bounce(tab, [:late, :late, :late, :late, :late, :square, :late])
  wait(450ms)
  tab.press("space")
  expect tab.texts(css(".stride")) == ["6"] and tab.texts(css(".callout")) == ["Not yet!"]
  for (width, height) in sizes {
    expect_to_fit(tab, width, height, "header .level, header .tools, .child .helmet, .callout")
    toolbar = tab.bounding_boxes(css("header .level, header .tools"))
    expect toolbar.all(part => part.y + part.height <= tab.bounding_box(css(".child")).y)
  }
}

const widest_name: Text = "W".repeat(20)

// The spots and the fields scroll within `.work`, and the rest of the builder doesn't.
const builder_parts = ".builder > header, .work, .verdict h3, .verdict p, .builder footer button"

fn is_spot_in_view(tab: BrowserTab, spot: Int) -> Bool {
  box = tab.bounding_box(css("#spot-{spot}"))
  box.width >= 32.0 and box.height >= 32.0 and is_within(box, tab.bounding_box(css(".work")))
}

test "the widest creek can be built by touch or by keys on the smallest screens" {
  set_time_limit(300s)
  (width, height) = each((360, 640), (568, 320))
  is_by_touch = each(true, false)
  tab = open_game(is_by_touch: true)
  tab.resize(width, height)
  if is_by_touch { build_by_touch(tab) } else { build_by_keys(tab) }
  expect tab.count(css(".spots .moss")) == 42 and tab.texts(css(".verdict h3")) == ["Par 19"]
  expect_to_fit(tab, width, height, builder_parts)
  expect not tab.overflows_horizontally(css(".work"))

  if is_by_touch { tab.tap("Save and play") } else { tab.press("enter") }
  expect tab.texts(css(".level span")) == [widest_name]
  expect_to_fit(tab, width, height, game_parts)
}

fn build_by_touch(tab: BrowserTab) {
  tab.tap("Choose a creek")
  tab.tap("Make a creek")
  tab.type("Name", widest_name)
  wider = tab.bounding_box("Wider")
  for _ in 12..42 { tab.tap("Wider") }
  expect tab.bounding_box("Wider") == wider
  for spot in 1..=42 {
    for _ in 0..2 { tab.tap(css("#spot-{spot}")) }
  }
}

// Leaves the focus on "Save and play".
fn build_by_keys(tab: BrowserTab) {
  for key in ["c"] + List.filled(3, "shift+tab") + ["enter", "tab"] { tab.press(key) }
  expect tab.is_focused("Name")
  tab.type("Name", widest_name)
  for key in ["tab", "tab"] + List.filled(30, "enter") + ["tab"] { tab.press(key) }
  for spot in 1..=42 {
    expect tab.is_focused(css("#spot-{spot}")) and is_spot_in_view(tab, spot)
    for key in ["space", "enter", if spot % 2 == 0 { "tab" } else { "right" }] { tab.press(key) }
  }
}

test "the builder's verdict stays in view with its warning and a refusal" {
  set_time_limit(120s)
  tab = open_game(is_by_touch: true)
  tab.store(:local, "pogo-creeks", json.encode(full_shelf()).replace("Creek 29", widest_name))
  tab.reload()
  tab.tap("Choose a creek")
  for (width, height) in sizes {
    tab.resize(width, height)
    expect not tab.overflows_horizontally(css(".picker, .choices"))
  }

  tab.tap(css(".mine li:last-child button", text: "Change"))
  tab.tap("Narrower")
  tab.tap("Save and play")
  expect tab.count(css(".verdict p")) == 3
  for (width, height) in sizes {
    expect_to_fit(tab, width, height, builder_parts)
    tab.focus(css("#spot-1"))
    tab.press("end")
    expect is_spot_in_view(tab, 33)
  }
}

test "a copied link is brought into view" {
  set_time_limit(120s)
  (width, height) = each((360, 640), (568, 320))
  tab = open_game("/?creek=42-{"m".repeat(42)}&name={widest_name}", is_by_touch: true)
  tab.resize(width, height)
  for button in ["Keep this creek", "Choose a creek", "Copy link"] { tab.tap(button) }
  wait(500ms)
  expect_to_fit(tab, width, height, ".mine textarea, .mine [role=status]")
}

test "the widest link fits in play, with its name and the button that keeps it" {
  set_time_limit(120s)
  tab = open_game("/?creek=42-{"m".repeat(42)}&name={widest_name}", is_by_touch: true)
  usual = open_game(is_by_touch: true)
  for (width, height) in sizes {
    expect_to_fit(tab, width, height, game_parts)
    expect_to_stand_apart(tab)

    // The toolbar's buttons are where a short name leaves them.
    usual.resize(width, height)
    expect tab.bounding_boxes(css(".tools")) == usual.bounding_boxes(css(".tools"))
  }
}

test "a link's result fits, with its third button" {
  set_time_limit(120s)
  tab = open_game(short_link, is_by_touch: true)
  bring_home(tab, short_route)
  expect_result_to_fit(tab)
  tab.tap("Keep this creek")
  expect_result_to_fit(tab)
}

// Plays the last of 30 kept creeks, which is as far down the list as a creek can be.
fn play_last_kept(width: Int, height: Int) -> BrowserTab {
  var shelf = full_shelf()
  shelf.replace(shelf.creeks[29].code, Kept { name: widest_name, code: "10-wwswwmmwsw" })
  tab = open_game(is_by_touch: true)
  tab.resize(width, height)
  tab.store(:local, "pogo-creeks", json.encode(shelf))
  tab.reload()
  tab.tap("Choose a creek")
  tab.tap(css(".mine li:last-child .tile"))
  tab
}

fn is_in_list(tab: BrowserTab, target: Str) -> Bool {
  is_within(tab.bounding_box(target), tab.bounding_box(css(".choices")))
}

test "the list opens at the creek being played, and Close stays in view as it scrolls" {
  set_time_limit(120s)
  (width, height) = each((360, 640), (568, 320))
  tab = play_last_kept(width, height)
  tab.tap("Choose a creek")
  expect is_in_list(tab, css(".mine li:last-child .tile")) and not is_in_list(tab, "Make a creek")
  close = tab.bounding_box("Close")
  for distance in [5000.0, -1000.0, -5000.0] {
    tab.scroll_by(css(".choices"), 0.0, distance)
    expect_to_fit(tab, width, height, ".picker > header button, .choices")
    expect tab.bounding_box("Close") == close and is_within(close, tab.bounding_box(css(".picker")))
  }

  expect is_in_list(tab, "Make a creek")
  tab.tap("Close")
  expect not tab.is_visible(css(".picker"))
}

test "banks can be swapped by touch or by keys on the smallest screens, and the toolbar fits" {
  set_time_limit(120s)
  (width, height) = each((360, 640), (568, 320))
  is_by_touch = each(true, false)
  tab = play_last_kept(width, height)
  tools = tab.bounding_boxes(css(".tools"))
  for (button, par, signs) in [("Swap banks", 9, 1), ("Swap back", 7, 0)] {
    if is_by_touch { reach_by_touch(tab) } else { reach_by_keys(tab, button) }
    expect is_in_list(tab, button)
    if is_by_touch { tab.tap(button) } else { tab.press("space") }
    expect is_playing(tab, widest_name, par) and tab.count(css(".level small")) == signs
    expect_to_fit(tab, width, height, game_parts)
    expect tab.bounding_boxes(css(".tools")) == tools
    pill = tab.bounding_box(css(".level"))
    expect tab.bounding_boxes(css(".level :is(span, small)")).all(part => is_within(part, pill))
    expect not tab.overflows_horizontally(css(".level div"))
  }
}

// Drags the list down with a finger until its top shows.
fn reach_by_touch(tab: BrowserTab) {
  tab.tap("Choose a creek")
  list = tab.bounding_box(css(".choices"))
  for _ in 0..40 {
    if is_in_list(tab, "Make a creek") { return }
    tab.finger_down(css(".choices"), 10.0, 5.0)
    tab.finger_move(css(".choices"), 10.0, list.height - 5.0)
    tab.finger_up()
  }
}

// Tab goes on from the end of the list to its top.
fn reach_by_keys(tab: BrowserTab, button: Str) {
  tab.press("c")
  for _ in 0..10 {
    if not tab.is_focused(button) { tab.press("tab") }
  }

  expect tab.is_focused(button)
}

test "a swapped trip and its result fit" {
  set_time_limit(120s)
  is_linked = each(true, false)
  tab = if is_linked {
    open_game(ford_link, is_by_touch: true)
  } else {
    open_creek(3, is_by_touch: true)
  }

  for button in ["Choose a creek", "Swap banks"] { tab.tap(button) }
  for (width, height) in sizes { expect_to_fit(tab, width, height, game_parts) }
  bring_home(tab, if is_linked { swapped_ford_route } else { swapped_run_up_route })
  expect_result_to_fit(tab)
}

test "the list's four buttons fit, and so does the reason for refusing a swap" {
  set_time_limit(120s)
  (width, height) = each((360, 640), (568, 320))
  tab = open_game("/?creek=22-swwswswwswwswwswwwswsw", is_by_touch: true)
  tab.resize(width, height)
  tab.tap("Choose a creek")
  expect tab.count(css(".ways-in button")) == 4
  expect_to_fit(tab, width, height, ".picker > header button, .ways-in button")
  tab.tap("Swap banks")
  expect tab.is_visible("These banks can't be swapped")
  expect_to_fit(tab, width, height, "dialog :is(h2, p, button)")
}

const warning = "[role=alert]"

fn expect_warning_to_be_clear(tab: BrowserTab, width: Int, height: Int) {
  expect_to_fit(tab, width, height, "{warning}, .meter, .map")
  words = tab.bounding_box(css(warning))
  expect not tab.bounding_boxes(css(".child, button, .notice")).any(other => other.overlaps(words))
  expect not tab.overflows_horizontally(css(warning))
}

test "the warning of a failed save hides nothing in the result, the next trip or its replay" {
  set_time_limit(120s)
  (width, height) = each((360, 640), (568, 320))
  tab = open_game(is_by_touch: true)
  tab.resize(width, height)
  tab.set_storage_full(true)
  bounce(tab, first_hops_route)
  wait_for_result(tab)
  wait(1s)
  expect_warning_to_be_clear(tab, width, height)
  tab.tap("Play again")
  expect_warning_to_be_clear(tab, width, height)
  splash_in(tab)
  wait_for_replay(tab)
  expect_warning_to_be_clear(tab, width, height)
}

fn fail_to_save(tab: BrowserTab) {
  tab.set_storage_full(true)
  tab.press("m")
}

test "the warning leaves room for a trip's numbers, a pause and the wordiest replays, at every size" {
  set_time_limit(120s)
  (creek, presses) = wordy_splashes[each(0..wordy_splashes.size)]
  tab = open_creek(creek, is_by_touch: true)
  fail_to_save(tab)
  bounce(tab, presses[..2])
  for (width, height) in sizes {
    expect_to_fit(tab, width, height, "{warning}, {game_parts}")
    expect tab.bounding_boxes(css(".pin text, .gap text")).all(number => number.height >= 14.0)
  }

  tab.press("p")
  for (width, height) in sizes { expect_warning_to_be_clear(tab, width, height) }
  tab.press("p")
  bounce(tab, presses[2..])
  wait_for_replay(tab)
  for (width, height) in sizes {
    expect_to_fit(tab, width, height, game_parts)
    expect_warning_to_be_clear(tab, width, height)
  }
}

test "the warning leaves room for a link's result and for the list, at every size" {
  set_time_limit(120s)
  tab = open_game(short_link, is_by_touch: true)
  fail_to_save(tab)
  bring_home(tab, short_route)
  expect_result_to_fit(tab)
  for (width, height) in sizes { expect_warning_to_be_clear(tab, width, height) }

  tab.tap(css(".level"))
  for (width, height) in sizes {
    expect_to_fit(tab, width, height, "{warning}, .picker > header button, .choices")
    expect is_within(tab.bounding_box(css(warning)), tab.bounding_box(css(".picker")))
  }
}
