// What the page makes of a save that's old or damaged.
import test_tabs { css, in_row, role }
import ../helpers {
  Silence, delete_mine, is_playing, laid, open_creek, open_game, open_list, open_with, play_mine,
  read_mine, stars_won,
}
import ../rules/shelf { full_shelf }
import ../sounds { Speaker }

with test_tabs, Speaker = Silence {}

test "all three saves open as they're written today, and a bad link disturbs none of them" {
  tab = open_game()
  tab.store(:local, "pogo-progress", `{"level":7,"built":"4-ssss","stars":[[1,["dry","direct"]]]}`)
  tab.store(
    :local,
    "pogo-creeks",
    `{"creeks":[{"name":"Dash","code":"4-ssss"}],"stars":{"4-ssss":["steady"]}}`,
  )
  tab.store(:local, "pogo-settings", `{"pace":"quick","is_muted":true}`)
  tab.reload()
  expect is_playing(tab, "Dash", 6) and tab.is_visible("Turn the sound on")
  expect tab.attribute("Quick pace", "aria-pressed") == "true"
  open_list(tab)
  expect read_mine(tab) == [("Dash", 1)] and stars_won(tab, 1) == 2

  tab.visit("/?creek=4-wwxw")
  expect tab.has_text(role(:dialog, "That link can't be played"), "malformed")
  tab.click("Close")
  expect is_playing(tab, "Dash", 6)

  open_list(tab)
  delete_mine(tab, "Dash")
  expect is_playing(tab, "Nothing but Moss", 13)
}

test "a save from before there were built creeks still opens" {
  tab = open_game()
  tab.store(:local, "pogo-progress", `{"level":3,"stars":[[1,["dry","direct"]],[13,[]]]}`)
  tab.reload()
  expect is_playing(tab, "Run-Up", 14)
  open_list(tab)
  expect stars_won(tab, 1) == 2 and tab.count(css(".tile")) == 14
}

test "a saved game that's been damaged starts afresh" {
  tab = open_creek(13)
  tab.store(:local, "pogo-progress", `{"level":0}`)
  tab.reload()
  expect tab.has_text(css(".level"), "First Hops")
}

test "a damaged creek can't be played, and the others and their stars are intact" {
  tab = open_with(full_shelf())
  open_list(tab)
  play_mine(tab, "Creek 2")
  tab.reload()
  expect tab.texts(css(".level span")) == ["Creek 2"]

  damage = each("6-wwwwww", "6-wwmwww", "6-sss", "3-sss")
  for key in ["pogo-creeks", "pogo-progress"] {
    text = tab.stored(:local, key) else panic("both have been saved")
    tab.store(:local, key, text.replace("6-ssssss\"", "{damage}\""))
  }

  tab.reload()
  expect is_playing(tab, "First Hops", 10)
  open_list(tab)
  expect tab.is_disabled(css(".mine li:nth-child(2) .tile"))
    and tab.count(css(".tile:disabled")) == 1
  expect read_mine(tab) == List.filled_by(30, i => ("Creek {i + 1}", if i == 1 { 0 } else { 1 }))
}

test "of two creeks with the same stones the older is listed, and a malformed one starts as water" {
  creeks = [
    `{"name":"Old","code":"4-ssss"}`,
    `{"name":"Bent","code":"4-wwxw"}`,
    `{"name":"New","code":"4-ssss"}`,
  ]

  tab = open_game()
  tab.store(
    :local,
    "pogo-creeks",
    `{"creeks":[` + creeks.join(",") + `],"stars":{"4-ssss":["dry"]}}`,
  )
  tab.reload()
  open_list(tab)
  expect tab.is_visible("2 of 30") and read_mine(tab) == [("Old", 1), ("Bent", 0)]
  expect tab.has_text(css(".mine li:last-child"), "Damaged, so it can't be played")
  expect tab.is_disabled(in_row("Bent", "Copy link")) and tab.is_enabled(in_row("Old", "Copy link"))

  tab.click(in_row("Bent", "Change"))
  expect tab.value("Name") == "Bent" and laid(tab) == "w".repeat(12)
}
