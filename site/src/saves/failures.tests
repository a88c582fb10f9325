// What the page does when the browser can't save.
import json
import test_tabs { BrowserTab, css, role }
import ../helpers {
  Silence, bring_home, change, choose_number, dash_link, dash_route, delete_mine, first_hops_route,
  from_list, is_playing, listed, open_game, open_list, play_mine, press_spots, read_mine,
  short_link, short_route, stars_won, tile,
}
import ../rules/shelf { Kept, Shelf }
import ../sounds { Speaker }

with test_tabs, Speaker = Silence {}

fn is_warning(tab: BrowserTab) -> Bool {
  tab.texts(role(:alert)).any(text => text.contains("couldn't be saved on this device"))
}

test "a creek that the browser can't save isn't called kept, and can be kept once there's room" {
  tab = open_game(dash_link)
  tab.set_storage_full(true)
  tab.click("Keep this creek")
  expect is_warning(tab) and not tab.is_visible("Kept in My creeks") and tab.address() == dash_link
  if each(true, false) { tab.reload() }
  expect is_playing(tab, "Dash", 6)

  tab.set_storage_full(false)
  tab.click("Keep this creek")
  expect tab.is_visible("Kept in My creeks") and tab.address() == "/" and not is_warning(tab)
  tab.reload()
  expect is_playing(tab, "Dash", 6)
  open_list(tab)
  expect read_mine(tab) == [("Dash", 0)]
}

test "a new creek that the browser can't save is played, and its link is put in the address" {
  tab = open_game()
  tab.set_storage_full(true)
  from_list(tab, "Copy this creek")
  tab.type("Name", "Hops")
  tab.click("Save and play")
  expect is_playing(tab, "Hops", 10) and is_warning(tab)
  expect tab.address() == "/?creek=9-wswswswsw&name=Hops"
  tab.reload()
  expect is_playing(tab, "Hops", 10) and tab.is_visible("Keep this creek")
}

test "new stones that the browser can't save are played, and the old ones keep their stars" {
  set_time_limit(120s)
  tab = open_game(dash_link)
  tab.click("Keep this creek")
  bring_home(tab, dash_route)
  tab.set_storage_full(true)
  change(tab, "Dash")
  press_spots(tab, [1])
  tab.click("Save and play")
  expect is_warning(tab) and tab.address() == "/?creek=4-msss&name=Dash"
  open_list(tab)
  expect read_mine(tab) == [("Dash", 0)] and tab.has_text(css(".mine li"), "Not crossed yet")
  expect tab.has_text(css(".mine li"), "Not saved on this device")

  tab.reload()
  expect tab.count(css(".scene .moss[data-spot='0']")) == 1 and tab.is_visible("Keep this creek")
  expect listed(tab) == [("Dash", 3)]
}

test "the warning stays until the save that failed has worked" {
  tab = open_game()
  tab.set_storage_full(true)
  tab.click("Gentle pace")
  expect is_warning(tab)
  tab.set_storage_full(false)
  choose_number(tab, 2)
  expect is_warning(tab)
  tab.press("m")
  expect not is_warning(tab)

  tab.reload()
  expect is_playing(tab, "The Long Gap", 13) and tab.is_visible("Turn the sound on")
  expect tab.attribute("Gentle pace", "aria-pressed") == "true"
}

test "stars that couldn't be saved go with the next creek's save" {
  set_time_limit(120s)
  tab = open_game()
  tab.set_storage_full(true)
  bring_home(tab, first_hops_route)
  expect is_warning(tab)
  tab.set_storage_full(false)
  tab.click("Next creek")
  expect not is_warning(tab)

  tab.reload()
  open_list(tab)
  expect stars_won(tab, 1) == 3
}

test "each kind of failed save is pointed out once, and again after the warning is dismissed" {
  tab = open_game(dash_link)
  tab.set_storage_full(true)
  kind = each("pace", "sound", "creek", "keep")
  for round in 0..2 {
    expect not is_warning(tab)
    match kind {
      "pace" => tab.click(["Gentle pace", "Quick pace"][round])
      "sound" => tab.press("m")
      "keep" => tab.click("Keep this creek")
      else => choose_number(tab, round + 2)
    }

    expect is_warning(tab) and tab.count(role(:alert)) == 1
    tab.click("Dismiss")
  }
}

test "the list warns too, and marks a creek that's only there for this visit" {
  tab = open_game(dash_link)
  tab.set_storage_full(true)
  open_list(tab)
  tab.click(css(".ways-in button", text: "Keep this creek"))
  expect tab.count(css(".picker [role=alert]")) == 1 and not tab.is_visible("Kept in My creeks")
  expect tab.has_text(css(".mine li"), "Not saved on this device")
  tab.click(tile(2))
  expect tab.address() == "/"
  open_list(tab)
  play_mine(tab, "Dash")
  expect tab.address() == dash_link

  tab.set_storage_full(false)
  tab.click("Keep this creek")
  open_list(tab)
  expect read_mine(tab) == [("Dash", 0)] and not tab.is_visible("Not saved on this device")
}

test "making room in another tab saves the creek that couldn't be, with its stars" {
  set_time_limit(120s)
  second = open_game(dash_link)
  second.click("Keep this creek")
  open_list(second)
  first = open_game(short_link)
  first.set_storage_full(true)
  bring_home(first, short_route)
  first.click("Keep this creek")
  expect is_warning(first)

  first.set_storage_full(false)
  delete_mine(second, "Dash")
  expect read_mine(second) == [("My Creek", 3)]
  expect not is_warning(first) and not first.is_visible("Keep this creek")
}

// Each has a par of its own, by which the tests tell which one is being played.
table Sample | code: Str         | par: Int {
  dash       | "4-ssss"          | 6
  ford       | "10-wwswwmmwsw"   | 7
  steps      | "12-wwswwwswwwsw" | 10
}

// The steps that take a Bool do nothing in an empty list. It chooses the first row or the last.
type Step =
  | fill_storage(Bool)
  | follow_link(Sample)
  | keep
  | save_a_copy
  | rename(Bool)
  | choose(Bool)
  | delete(Bool)
  | another_tab_keeps(Sample)

fn sample_in_play(tab: BrowserTab) -> Sample? {
  if tab.count(css(".level b")) == 1 { return none }
  Sample.all.first_where(sample => tab.has_text(css(".tally"), "par {sample.par}"))
}

fn saved_name(tab: BrowserTab, sample: Sample) -> Text? {
  (try Shelf.read(try tab.stored(:local, "pogo-creeks"))).name_of(sample.code)
}

// Returns whether the player has asked to save the creek that's now being played.
fn take_step(tab: BrowserTab, step: Step, new_name: Str) -> Bool {
  match step {
    :fill_storage(is_full) => tab.set_storage_full(is_full)
    :follow_link(sample) => tab.visit("/?creek={sample.code}&name={sample.name}")
    :keep if tab.is_visible("Keep this creek") => {
      tab.click("Keep this creek")
      return true
    }
    :save_a_copy if tab.is_visible("Keep this creek") => {
      from_list(tab, "Copy this creek")
      return save_as(tab, new_name)
    }
    :rename(is_first) if press_in_row(tab, is_first, "Change") => return save_as(tab, new_name)
    :choose(is_first) => _ = press_in_row(tab, is_first, none)
    :delete(is_first) if press_in_row(tab, is_first, "Delete") => {
      tab.click(css(".confirm .danger"))
      tab.click("Close")
    }
    :another_tab_keeps(sample) => {
      var shelf = Shelf.read(tab.stored(:local, "pogo-creeks") else "") else Shelf()
      shelf.add(Kept { name: new_name, code: sample.code }) catch _ { return false }
      tab.store(:local, "pogo-creeks", json.encode(shelf))
    }
    else => {}
  }

  false
}

// With no label, this presses the creek itself.
fn press_in_row(tab: BrowserTab, is_first: Bool, label: Str?) -> Bool {
  open_list(tab)
  if read_mine(tab).is_empty() {
    tab.click("Close")
    return false
  }

  row = if is_first { ".mine li:first-child" } else { ".mine li:last-child" }
  tab.click(if label is none { css("{row} .tile") } else { css("{row} button", text: label) })
  true
}

fn save_as(tab: BrowserTab, name: Str) -> Bool {
  tab.type("Name", name)
  tab.click("Save and play")
  true
}

test "whenever storage fills, the creek in play is either saved or in the address, and the page knows which" (
  steps: [Step; 10],
) {
  set_time_limit(120s)
  tab = open_game(dash_link)
  var is_full = false
  for i, step in steps {
    if step is :fill_storage(wanted) { is_full = wanted }
    was_saving = take_step(tab, step, "Name {i}")
    sample = sample_in_play(tab) else continue
    name = tab.texts(css(".level span"))[0]
    is_saved = saved_name(tab, sample) == name
    expect tab.is_visible("Keep this creek") == not is_saved
    if not is_saved {
      expect not tab.is_visible("Kept in My creeks")
      expect tab.address() == "/?creek={sample.code}&name={name.percent_encode()}"
    }

    if was_saving {
      expect is_saved == not is_full and (is_saved or is_warning(tab))
    }
  }
}
