import test_tabs { becomes_true, css, role, wait }
import ../helpers { Silence, bounce, bring_home, open_game, short_link, short_route }
import ../sounds { Speaker }

with test_tabs, Speaker = Silence {}

test "the meter and the pins give the stride that each window leads to" {
  tab = open_game()
  expect tab.texts(css(".meter b")) == ["0", "0", "0", "1"]
  bounce(tab, [:late, :late])
  expect tab.texts(css(".meter b")) == ["2", "1", "2", "3"]
  expect tab.texts(css(".pin text")) == ["1", "2", "3"]

  // The child is bound for spot -1, so the pins stand on spots 0, 1 and 2.
  for (press, x) in [("early", 0), ("square", 50), ("late", 100)] {
    expect tab.attribute(css(".target.{press} > g"), "transform") == "translate({x} 326)"
  }
}

test "at the longest stride, late keeps it, and shares a pin with square" {
  tab = open_game("/?creek=42-{"s".repeat(42)}")
  bounce(tab, List.filled(6, Press.late))
  expect tab.texts(css(".meter b")) == ["6", "5", "6", "6"]
  expect tab.count(css(".window.lit")) == 0 and tab.texts(css(".pin text")) == ["5", "6"]
  bounce(tab, [:late])
  expect tab.texts(css(".stride")) == ["6"]
  expect tab.texts(css(".tally")) == ["7 bounces so far · par 19"]
}

test "the needle is over the window that's lit" {
  set_time_limit(120s)
  tab = open_game()
  for press in Press.all {
    expect becomes_true(2s, () => tab.count(css(".window.{press.name}.lit")) == 1)
    wait(80ms)
    (needle, lit) = (tab.bounding_box(css(".needle")), tab.bounding_box(css(".window.lit")))
    expect lit.x < needle.x and needle.x + needle.width < lit.x + lit.width
    expect tab.count(css(".target.{press.name}.lit")) == 1
  }
}

test "the needle never covers the stride's number" {
  set_time_limit(120s)
  (width, height) = each((1280, 800), (360, 640), (568, 320))
  tab = open_game()
  tab.resize(width, height)
  expect becomes_true(1s, () => tab.count(css(".needle")) == 1)
  while tab.count(css(".needle")) == 1 {
    expect not tab.bounding_box(css(".needle")).overlaps(tab.bounding_box(css(".stride")))
    wait(50ms)
  }
}

test "a tap on the meter goes from the result to the list, and presses nothing in it" {
  set_time_limit(120s)
  tab = open_game(short_link, is_by_touch: true)
  tab.resize(360, 640)
  bring_home(tab, short_route)
  if each(true, false) { tab.tap("Bounce") } else { tab.click("Bounce") }
  wait(500ms)
  expect tab.is_visible(role(:dialog, "Creeks")) and tab.texts(css(".level span")) == ["My Creek"]
}
