// What the page tests share. A helper that only one file needs stays in that file.
import json
import test_tabs { BoundingBox, BrowserTab, becomes_true, css, in_row, open_blank_tab, wait }
import ./rules/landing { Press }
import ./rules/ride { Cue }
import ./rules/shelf { Shelf }
import ./sounds { Speaker }

pub data Silence {}

pub Silence is Speaker {
  fn wake(self) {}
  fn play(self, _cue: Cue) {}
}

// Some creeks, and trips over them.

// The strides are 1 2 2 2 2 2 3 3 4 4, which is as short as the first creek allows.
pub const first_hops_route: List<Press> = [
  :late, :late, :square, :square, :square, :square, :late, :square, :late, :square,
]

pub const swapped_run_up_route: List<Press> = [
  :late, :late, :square, :late, :late, :late, :early, :late, :square, :square, :square, :early,
  :late, :early, :late,
]

pub const dash_link = "/?creek=4-ssss&name=Dash"
pub const dash_route: List<Press> = [:late, :late, :square, :late, :square, :square]

pub const short_link = "/?creek=4-wwsw"
pub const short_route: List<Press> = [:late, :late, :late, :square, :square, :square]

pub const twin_link = "/?creek=14-wwmmwwmmwwmmww&name=Twin"

pub const twin_route: List<Press> = [
  :late, :late, :late, :late, :square, :square, :early, :late, :square, :square,
]

pub const ford_link = "/?creek=10-wwswwmmwsw&name=Ford"

pub const swapped_ford_route: List<Press> = [
  :late, :late, :square, :late, :square, :square, :square, :late, :square,
]

// In creek 12 this sinks 2, 6, 10, 15 and 31, and is lost by missing the press at 37.
pub const far_from_the_moss: List<Press> = [
  :late, :late, :late, :late, :square, :late, :late, :early, :square, :late,
]

// Opening the page.

// Every frame has to be run, so a low frame rate keeps the tests quick.
pub fn open_game(
  address: Str = "/",
  is_by_touch: Bool = false,
  browser: Str = "tab",
) -> BrowserTab {
  tab = open_blank_tab(browser: browser)
  if is_by_touch { tab.add_touch_screen() }
  tab.visit(address)
  tab.set_frame_rate(20)
  tab
}

pub fn open_creek(number: Int, is_by_touch: Bool = false) -> BrowserTab {
  tab = open_game(is_by_touch: is_by_touch)
  for target in ["Choose a creek", tile(number)] {
    if is_by_touch { tab.tap(target) } else { tab.click(target) }
  }

  tab
}

// Opens the page at a saved creek, which may be a wild one that the list doesn't offer yet.
pub fn resume_at_creek(number: Int) -> BrowserTab {
  tab = open_game()
  tab.store(:local, "pogo-progress", "\{\"level\":{number}}")
  tab.reload()
  tab
}

pub fn open_with(shelf: Shelf) -> BrowserTab {
  tab = open_game()
  tab.store(:local, "pogo-creeks", json.encode(shelf))
  tab.reload()
  tab
}

// Playing a trip.

// Waits for a window to light up, presses Space, and waits for the child to take off.
pub fn bounce(tab: BrowserTab, presses: [Press]) {
  for press in presses {
    expect becomes_true(4s, () => tab.count(css(".window.{press.name}.lit")) == 1)
    tab.press("space")
    expect becomes_true(2s, () => tab.count(css(".window.chosen")) == 0)
  }
}

// Plays three late presses on the first creek, and returns at the moment of the splash.
pub fn splash_in(tab: BrowserTab) {
  bounce(tab, [:late, :late, :late])
  expect becomes_true(2s, () => tab.is_visible("Splash!"))
}

pub fn wait_for_replay(tab: BrowserTab) {
  expect becomes_true(20s, () => tab.is_visible("Try from here"))
}

pub fn wait_for_result(tab: BrowserTab) {
  expect becomes_true(20s, () => tab.is_visible("Next creek"))
}

pub fn bring_home(tab: BrowserTab, route: [Press]) {
  bounce(tab, route)
  expect becomes_true(20s, () => tab.is_visible("Lunch is home!"))
}

pub type Milestone =
  | waiting
  | under_way
  | paused
  | splashing
  | replay_begun
  | replay_seen
  | nearly_home
  | result

// Plays the first creek from its start.
pub fn play_until(tab: BrowserTab, milestone: Milestone) {
  match milestone {
    :waiting => wait(500ms)
    :under_way | :paused => bounce(tab, [:late, :late])
    :splashing | :replay_begun | :replay_seen => splash_in(tab)
    :nearly_home => bounce(tab, first_hops_route)
    :result => bring_home(tab, first_hops_route)
  }

  if milestone == :paused { tab.press("p") }
  if milestone is :replay_begun | :replay_seen { wait_for_replay(tab) }
  if milestone == :replay_seen { wait(3s) }
}

// Using the list of creeks and the builder.

pub fn open_list(tab: BrowserTab) { tab.click(css(".level")) }

pub fn from_list(tab: BrowserTab, button: Str) {
  open_list(tab)
  tab.click(button)
}

// A numbered creek's button in the list.
pub fn tile(number: Int) -> Text { css("[data-level='{number}']") }

pub fn choose_number(tab: BrowserTab, number: Int) {
  open_list(tab)
  tab.click(tile(number))
}

pub fn play_mine(tab: BrowserTab, name: Str) { tab.click(css(".mine .tile b", text: name)) }

pub fn delete_mine(tab: BrowserTab, name: Str) {
  tab.click(in_row(name, "Delete"))
  tab.click(css(".confirm .danger"))
}

pub fn make_a_creek(tab: BrowserTab) { from_list(tab, "Make a creek") }

pub fn change(tab: BrowserTab, name: Str) {
  open_list(tab)
  tab.click(in_row(name, "Change"))
}

pub fn rename(tab: BrowserTab, from: Str, to: Str) {
  change(tab, from)
  tab.type("Name", to)
  tab.click("Save and play")
}

pub fn press_spots(tab: BrowserTab, spots: [Int]) {
  for spot in spots { tab.click(css("#spot-{spot}")) }
}

// Reading the page back.

pub fn is_playing(tab: BrowserTab, name: Str, par: Int) -> Bool {
  tab.texts(css(".level span")) == [name] and tab.has_text(css(".tally"), "par {par}")
}

// Where the child is drawn, in units along the creek. The transform begins "translate(X Y)".
pub fn child_spot(tab: BrowserTab) -> F64 {
  transform = tab.attribute(css(".child"), "transform") else panic("the child has no transform")
  (x, _) = transform.replace("translate(", "").cut(' ')
  (x.to_float() else panic("the transform has another form")) / 50.0
}

// Watches a replay through once, and returns the windows and pins that it shows as chosen.
pub fn chosen_in_replay(tab: BrowserTab) -> List<Text> {
  var chosen = Set<Text>()
  for _ in 0..27 {
    for part in ["window", "target"] {
      for press in Press.all {
        if tab.count(css(".{part}.{press.name}.chosen")) > 0 { chosen.add("{press.name} {part}") }
      }
    }

    wait(200ms)
  }

  chosen.keys()
}

// Counts a numbered creek's stars in the list, which has to be open.
pub fn stars_won(tab: BrowserTab, number: Int) -> Int {
  tab.count(css("[data-level='{number}'] .star.won"))
}

// Reads back each of My creeks from the list, which has to be open, with its count of stars.
pub fn read_mine(tab: BrowserTab) -> List<(Text, Int)> {
  names = tab.texts(css(".mine .tile b"))
  List.filled_by(names.size, i => (names[i], tab.count(css(".mine li:nth-child({i + 1}) .won"))))
}

// Does the same from the game, by opening the list and closing it again.
pub fn listed(tab: BrowserTab) -> List<(Text, Int)> {
  open_list(tab)
  creeks = read_mine(tab)
  tab.click("Close")
  creeks
}

// Reads back the stones that the builder draws, in a link's letters.
pub fn laid(tab: BrowserTab) -> Text {
  letters = List.filled_by(tab.count(css("button.face")), i => {
    if tab.count(css("#spot-{i + 1} .moss")) == 1 {
      "m"
    } else if tab.count(css("#spot-{i + 1} .stone")) == 1 {
      "s"
    } else {
      "w"
    }
  })

  letters.join("")
}

pub fn all_saved(tab: BrowserTab) -> List<(Text, Text?)> {
  tab.stored_keys(:local).map(key => (key, tab.stored(:local, key)))
}

pub fn middles(tab: BrowserTab, selector: Str) -> List<F64> {
  tab.bounding_boxes(css(selector)).map(box => box.x + box.width / 2.0)
}

// Expects the map's stones and its numbers to have room between them.
pub fn expect_to_stand_apart(tab: BrowserTab) {
  stones = tab.bounding_boxes(css(".map .stone, .map .moss"))
  for i in 1..stones.size { expect space_between(stones[i - 1], stones[i]) >= 1.9 }

  // Two numbers are either on different lines, or further apart than words are.
  numbers = tab.bounding_boxes(css(".map text"))
  for i, number in numbers {
    for later in numbers[i + 1..] {
      expect (later.y - number.y).abs() >= number.height or space_between(number, later) >= 4.0
    }
  }
}

fn space_between(left: BoundingBox, right: BoundingBox) -> F64 { right.x - left.x - left.width }
