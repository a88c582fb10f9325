import test_tabs { becomes_true, css, in_row, role }
import ../helpers {
  Milestone, Silence, bounce, child_spot, choose_number, delete_mine, first_hops_route, from_list,
  is_playing, open_game, open_list, open_with, play_mine, play_until, read_mine, short_link, tile,
  wait_for_result,
}
import ../rules/shelf { full_shelf }
import ../sounds { Speaker }

with test_tabs, Speaker = Silence {}

test "any named creek can be chosen, and so can the first wild one" {
  tab = open_game()
  open_list(tab)
  expect tab.count(css(".tile")) == 13
  tab.click(tile(13))
  expect tab.has_text(css(".level"), "Wild Creek") and not tab.is_visible(role(:dialog))
}

test "C and then Space keeps the trip, and leaves it paused" {
  tab = open_game()
  bounce(tab, [:late, :late, :square])
  tab.press("c")
  expect tab.is_visible(role(:dialog, "Creeks"))
  tab.press("space")
  expect not tab.is_visible(role(:dialog)) and tab.is_visible("Paused")
  expect tab.texts(css(".tally")) == ["3 bounces so far · par 10"]
}

test "until the child is home, choosing the same creek leaves the page just as Close does" {
  set_time_limit(120s)
  milestones = Milestone.all.filter(milestone => milestone != :result)
  tab = open_game()
  play_until(tab, milestones[each(0..milestones.size)])
  tab.press("c")
  tab.click("Close")
  (screen, spot) = (tab.screen(), child_spot(tab))

  tab.press("c")
  tab.press("space")
  expect tab.screen() == screen and child_spot(tab) == spot
}

test "once the child is home, choosing the same creek starts it afresh" {
  set_time_limit(120s)
  tab = open_game()
  bounce(tab, first_hops_route)
  expect becomes_true(2s, () => tab.is_visible("There and back again"))
  if each(false, true) { wait_for_result(tab) }
  tab.press("c")
  tab.press("space")
  expect tab.has_text(css(".level"), "First Hops") and not tab.is_visible(role(:dialog))
  expect tab.texts(css(".tally")) == ["0 bounces so far · par 10"] and child_spot(tab) == -4.0
}

test "choosing another creek in the middle of a trip opens it" {
  tab = open_game()
  bounce(tab, [:late, :late])
  tab.press("c")
  tab.click(tile(2))
  expect tab.has_text(css(".level"), "The Long Gap") and not tab.is_visible("Paused")
  expect child_spot(tab) == -4.0
}

test "deleting asks first, and deleting another creek leaves the trip alone" {
  tab = open_with(full_shelf())
  bounce(tab, [:late, :late])
  open_list(tab)
  tab.click(in_row("Creek 3", "Delete"))
  expect tab.is_visible("Delete “Creek 3”?")
  tab.press("escape")
  expect read_mine(tab).size == 30

  delete_mine(tab, "Creek 3")
  expect read_mine(tab).size == 29 and not tab.is_visible("Creek 3")
  tab.press("escape")
  expect tab.is_visible("Paused") and tab.texts(css(".tally")) == ["2 bounces so far · par 10"]
}

test "deleting the creek being played opens the numbered one that was last played" {
  tab = open_with(full_shelf())
  choose_number(tab, 7)
  if each(true, false) {
    open_list(tab)
    play_mine(tab, "Creek 3")
  } else {
    tab.visit("/?creek=7-sssssss")
  }

  open_list(tab)
  delete_mine(tab, "Creek 3")
  expect is_playing(tab, "Nothing but Moss", 13)
  tab.reload()
  expect is_playing(tab, "Nothing but Moss", 13)

  open_list(tab)
  others = List.filled_by(30, i => i + 1).filter(number => number != 3)
  expect read_mine(tab) == others.map(number => ("Creek {number}", 1))
  for i, number in others {
    won = css(".mine li:nth-child({i + 1}) .star:nth-child({number % 3 + 1}).won")
    expect tab.count(won) == 1
  }
}

test "a link is copied and shown, and gives just that creek in a fresh browser" {
  tab = open_game("{short_link}&name=Tom+%26+Jo+%3C3")
  tab.click("Keep this creek")
  from_list(tab, "Copy link")
  link = tab.value("Link to Tom & Jo <3")
  expect link.starts_with("http") and link.ends_with("/?creek=4-wwsw&name=Tom%20%26%20Jo%20%3C3")
  expect tab.copied() == link and tab.is_visible("Copied.")

  (_, some(query)) = link.cut('?') else panic("it has a query")
  expect is_playing(open_game("/?{query}", browser: "friend"), "Tom & Jo <3", 6)
}

data NoClipboard {}

NoClipboard is Copier {
  fn write(self, _link: Str) -> Copier.write { :refused }
}

test "a link is still shown when the browser won't copy it" with Copier = NoClipboard {} {
  tab = open_game(short_link)
  tab.click("Keep this creek")
  from_list(tab, "Copy link")
  expect tab.value("Link to My Creek").ends_with("/?creek=4-wwsw&name=My%20Creek")
  expect tab.has_text(css(".mine"), "wouldn't copy it") and not tab.is_visible("Copied.")
}
