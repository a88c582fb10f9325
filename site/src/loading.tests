// What the page makes of a save that's old or damaged.
import test_tabs { css }
import ./helpers {
  Silence, is_playing, open_creek, open_game, open_list, open_with, play_mine, read_mine, stars_won,
}
import ./rules/shelf { full_shelf }
import ./sounds { Speaker }

with test_tabs, Speaker = Silence {}

test "a save from before there were built creeks still opens" {
  tab = open_game()
  tab.store(:local, "pogo-progress", `{"level":3,"stars":[[1,["dry","direct"]],[13,[]]]}`)
  tab.reload()
  expect is_playing(tab, "Run-Up", 14)
  open_list(tab)
  expect stars_won(tab, 1) == 2 and tab.count(css(".tile")) == 14
}

test "a saved game that's been damaged starts afresh" {
  tab = open_creek(13)
  tab.store(:local, "pogo-progress", `{"level":0}`)
  tab.reload()
  expect tab.has_text(css(".level"), "First Hops")
}

test "a damaged creek can't be played, and the others and their stars are intact" {
  tab = open_with(full_shelf())
  open_list(tab)
  play_mine(tab, "Creek 2")
  tab.reload()
  expect tab.texts(css(".level span")) == ["Creek 2"]

  damage = each("6-wwwwww", "6-wwmwww", "6-sss", "3-sss")
  for key in ["pogo-creeks", "pogo-progress"] {
    text = tab.stored(:local, key) else panic("both have been saved")
    tab.store(:local, key, text.replace("6-ssssss\"", "{damage}\""))
  }

  tab.reload()
  expect is_playing(tab, "First Hops", 10)
  open_list(tab)
  expect tab.is_disabled(css(".mine li:nth-child(2) .tile"))
    and tab.count(css(".tile:disabled")) == 1
  expect read_mine(tab) == List.filled_by(30, i => ("Creek {i + 1}", if i == 1 { 0 } else { 1 }))
}
