// The names of built creeks, wherever they come from.
import test_tabs { BrowserTab }
import ./app { open_game }
import ./links { is_playing, open_link }
import ./panels/builder { change, listed }
import ./panels/keep { open_list }
import ./panels/picker { delete_mine }
import ./sounds { Silence, Speaker }
import ./swap { dash_link }

with test_tabs, Speaker = Silence {}

fn rename(tab: BrowserTab, from: Str, to: Str) {
  change(tab, from)
  tab.type("Name", to)
  tab.click("Save and play")
}

fn delete(tab: BrowserTab, name: Str) {
  open_list(tab)
  delete_mine(tab, name)
  tab.click("Close")
}

test "a creek that another tab deletes keeps its last name, whichever tab gave it that" {
  set_time_limit(120s)
  (first, second) = (open_link(dash_link), open_game())
  first.click("Keep this creek")
  for (renamer, from, to) in [(first, "Dash", "Dart"), (second, "Dart", "Darted")] {
    rename(renamer, from, to)
    delete(second, to)
    expect is_playing(first, to, 7)
    first.click("Keep this creek")
    expect listed(second) == [(to, 0)]
  }
}
