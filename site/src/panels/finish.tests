import test_tabs { css, role }
import ../helpers {
  Silence, bounce, child_spot, chosen_in_replay, first_hops_route, open_creek, open_game, stars_won,
  tile, wait_for_replay, wait_for_result,
}
import ../sounds { Speaker }

with test_tabs, Speaker = Silence {}

test "a perfect trip earns three stars, which are kept, and leads to the next creek" {
  set_time_limit(120s)
  tab = open_game()
  bounce(tab, first_hops_route)
  wait_for_result(tab)
  expect tab.texts(css(".finish small")) == ["0 splashes", "0 wobbles", "10 bounces, par 10"]
  expect tab.count(css(".finish .star.won")) == 3

  tab.press("space")
  expect tab.has_text(css(".level"), "The Long Gap") and child_spot(tab) == -4.0
  expect tab.texts(css(".gap text")) == ["2", "2", "3", "4", "3", "2", "2"]

  tab.reload()
  expect tab.has_text(css(".level"), "The Long Gap")
  tab.click("Choose a creek")
  expect stars_won(tab, 1) == 3
  expect tab.has_text(tile(2), "Not crossed yet")
}

test "coasting all the way keeps only the socks dry" {
  set_time_limit(120s)
  tab = open_game()
  bounce(tab, [:late, :late])
  wait_for_result(tab)
  expect tab.texts(css(".finish small")) == ["0 splashes", "10 wobbles", "12 bounces, par 10"]
  expect tab.count(css(".finish .star.won")) == 1 and tab.is_visible(role(:img, "Dry socks: won"))

  tab.click("Play again")
  expect child_spot(tab) == -4.0 and not tab.is_visible("Next creek")
}

test "trying again forgives a miss at the last chance, but not the ones before it" {
  set_time_limit(120s)
  tab = open_game()
  bounce(tab, [:late])
  wait_for_replay(tab)
  expect tab.texts(css(".coach p"))[0].starts_with("You missed the press.")
  expect tab.count(css(".diamond")) == 0

  tab.click(each("Try from here", "Show me the way"))
  bounce(tab, [:late, :square, :square, :square, :late, :square, :late, :square])
  wait_for_result(tab)
  expect tab.texts(css(".finish small")) == ["1 splash", "2 wobbles", "11 bounces, par 10"]
}

test "misses after the last chance aren't mentioned, and don't cost the star" {
  set_time_limit(120s)
  tab = open_creek(5)
  bounce(tab, [:late, :square])
  wait_for_replay(tab)
  expect tab.texts(css(".coach h2")) == ["Last chance: 3 bounces before the splash"]
  expect tab.texts(css(".coach p")) == [
    "You bounced 1, and after that no strides fitted the gaps. Late (2) would have kept a way home.",
  ]
  expect chosen_in_replay(tab) == ["square window", "square target"]
  expect tab.count(css(".diamond")) == 0

  tab.click("Try from here")
  bounce(tab, [:late, :late, :late, :square, :square, :early, :late, :square, :square])
  wait_for_result(tab)
  expect tab.texts(css(".finish small")) == ["1 splash", "0 wobbles", "10 bounces, par 10"]
  expect ["Dry socks: not won", "On the beat: won", "Shortest way: won"].all(
    star => tab.is_visible(role(:img, star))
  )
}
