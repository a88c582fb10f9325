import test_tabs { css, role }
import ./helpers {
  Silence, all_saved, bring_home, choose_number, is_playing, open_creek, open_game, short_link,
  tile, twin_link, twin_route,
}
import ./sounds { Speaker }

with test_tabs, Speaker = Silence {}

test "a link plays at once, and neither it nor its stars are saved" {
  set_time_limit(120s)
  tab = open_game(twin_link)
  expect is_playing(tab, "Twin", 10)
  bring_home(tab, twin_route)
  expect tab.count(css(".finish .star.won")) == 3 and all_saved(tab).is_empty()

  expect not tab.is_visible("Next creek")
    and tab.is_focused(css(".finish button", text: "Choose a creek"))
  tab.press("space")
  expect tab.has_text(tile(5), "Not crossed yet")
}

test "a link's name is plain text, and may be missing or too long" {
  (query, name) = each(
    ("", "My Creek"),
    ("&name=%20", "My Creek"),
    ("&name=%3Cb%3ETom%20%26%20Jo", "<b>Tom & Jo"),
    ("&name=The%20longest%20name%20of%20them%20all", "The longest name of"),
  )

  expect is_playing(open_game(short_link + query), name, 6)
}

test "a link whose name isn't proper text still plays" {
  expect open_game(short_link + each("&name=%", "&name=%E0%A4%A")).has_text(css(".tally"), "par 6")
}

test "a bad link says why, and the game opens where it would have" {
  (code, reason) = each(
    ("12-wwswwwmwwwsw", "no round trip"),
    ("12-wwswwwswww", "malformed"),
    ("4-wwxw", "malformed"),
    ("", "malformed"),
    ("3-wws", "outside the widths"),
  )

  tab = open_creek(3)
  saved = all_saved(tab)
  tab.visit("/?creek={code}")
  expect tab.has_text(role(:dialog, "That link can't be played"), reason)
  tab.press("enter")
  expect is_playing(tab, "Run-Up", 14) and all_saved(tab) == saved
  tab.reload()
  expect is_playing(tab, "Run-Up", 14) and not tab.is_visible(role(:dialog))
}

test "a reload brings the link back only until another creek is opened" {
  tab = open_creek(each(2, 3))
  tab.visit(short_link)
  tab.reload()
  expect is_playing(tab, "My Creek", 6)
  choose_number(tab, 2)
  tab.reload()
  expect is_playing(tab, "The Long Gap", 13) and tab.address() == "/"
}
