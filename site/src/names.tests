// The names of built creeks, wherever they come from.
import test_tabs { BrowserTab, css }
import ./helpers {
  Silence, change, delete_mine, ford_link, from_list, is_playing, listed, make_a_creek, open_game,
  open_list, press_spots, rename, short_link,
}
import ./sounds { Speaker }

with test_tabs, Speaker = Silence {}

fn delete(tab: BrowserTab, name: Str) {
  open_list(tab)
  delete_mine(tab, name)
  tab.click("Close")
}

test "a creek that another tab deletes keeps its last name, whichever tab gave it that" {
  set_time_limit(120s)
  (first, second) = (open_game(ford_link), open_game())
  first.click("Keep this creek")
  for (renamer, from, to) in [(first, "Ford", "Dart"), (second, "Dart", "Darted")] {
    rename(renamer, from, to)
    delete(second, to)
    expect is_playing(first, to, 7)
    first.click("Keep this creek")
    expect listed(second) == [(to, 0)]
  }
}

test "an old name doesn't come back from a link, a swap or a reload" {
  set_time_limit(120s)
  (first, second) = (open_game(ford_link), open_game())
  first.click("Keep this creek")
  rename(second, "Ford", "Dart")
  way = each("link", "link and reload", "swap")
  if way == "swap" { from_list(first, "Swap banks") } else { first.visit(ford_link) }

  delete(second, "Dart")
  if way == "link and reload" { first.reload() }
  expect first.texts(css(".level span")) == ["Dart"]
  first.click("Keep this creek")
  expect listed(second) == [("Dart", 0)]
}

test "a builder that was open meanwhile doesn't put an old name back, but saves one that's typed" {
  set_time_limit(120s)
  (first, second) = (open_game(ford_link), open_game())
  first.click("Keep this creek")
  change(first, "Ford")
  press_spots(first, [1])
  name = each("Dart", "Typed")
  if name == "Typed" { first.type("Name", name) }
  rename(second, "Ford", "Dart")
  if each(false, true) { delete(second, "Dart") }
  expect first.value("Name") == name
  first.click("Save and play")
  expect listed(second) == [(name, 0)]
}

test "a link's invisible name is My Creek, and an emoji stays whole" {
  (query, name) = each(
    ("%E2%80%8B", "My Creek"),
    ("%20%E2%80%8D%E2%81%A0%20", "My Creek"),
    ("%F0%9F%91%A9%E2%80%8D%F0%9F%9A%80", "👩\u{200d}🚀"),
  )

  tab = open_game("{short_link}&name={query}")
  expect is_playing(tab, name, 6)
  tab.click("Keep this creek")
  from_list(tab, "Delete")
  expect tab.is_visible("Delete “{name}”?")
}

test "an invisible name from the builder or from a save is My Creek" {
  tab = open_game()
  if each(true, false) {
    make_a_creek(tab)
    press_spots(tab, [3, 7, 11])
    tab.paste("Name", "\u{200b} \u{2060}")
    tab.click("Save and play")
  } else {
    tab.store(:local, "pogo-creeks", `{"creeks":[{"name":"\u200b","code":"4-wwsw"}]}`)
  }

  expect listed(tab) == [("My Creek", 0)]
}
