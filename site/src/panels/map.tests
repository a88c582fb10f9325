import test_tabs { css }
import ../helpers { Silence, expect_to_stand_apart, open_game, resume_at_creek }
import ../sounds { Speaker }

with test_tabs, Speaker = Silence {}

test "the map has the same stones and gaps as the creek" {
  tab = open_game()
  expect tab.count(css(".map .stone")) == 4 and tab.count(css(".map .spot.water")) == 5
  expect tab.texts(css(".map text")) == ["2", "2", "2", "2", "2"]
}

// Creek 12 is the widest, and wild creek 34 has three gaps of 1 in a row.
test "the map's stones and numbers each stand apart, from 360 wide" {
  set_time_limit(120s)
  tab = resume_at_creek(each(12, 34))
  for (width, height) in [(360, 640), (390, 800), (568, 320), (740, 360), (760, 900), (1280, 800)] {
    tab.resize(width, height)
    expect_to_stand_apart(tab)
  }
}
