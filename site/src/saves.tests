// What the page does when the browser can't save.
import test_tabs { BrowserTab, role }
import ./app { open_game }
import ./links { is_playing, open_link }
import ./panels/keep { my_creeks, open_list }
import ./sounds { Silence, Speaker }

with test_tabs, Speaker = Silence {}

const dash_link = "/?creek=4-ssss&name=Dash"

pub fn is_warning(tab: BrowserTab) -> Bool {
  tab.texts(role(:alert)).any(text => text.contains("couldn't be saved on this device"))
}

test "a creek that the browser can't save isn't called kept, and can be kept once there's room" {
  tab = open_link(dash_link)
  tab.set_storage_full(true)
  tab.click("Keep this creek")
  expect is_warning(tab) and not tab.is_visible("Kept in My creeks") and tab.address() == dash_link
  if each(true, false) { tab.reload() }
  expect is_playing(tab, "Dash", 6)

  tab.set_storage_full(false)
  tab.click("Keep this creek")
  expect tab.is_visible("Kept in My creeks") and tab.address() == "/" and not is_warning(tab)
  tab.reload()
  expect is_playing(tab, "Dash", 6)
  open_list(tab)
  expect my_creeks(tab) == [("Dash", 0)]
}

test "a new creek that the browser can't save is played, and its link is put in the address" {
  tab = open_game()
  tab.set_storage_full(true)
  open_list(tab)
  tab.click("Copy this creek")
  tab.type("Name", "Hops")
  tab.click("Save and play")
  expect is_playing(tab, "Hops", 10) and is_warning(tab)
  expect tab.address() == "/?creek=9-wswswswsw&name=Hops"
  tab.reload()
  expect is_playing(tab, "Hops", 10) and tab.is_visible("Keep this creek")
}
