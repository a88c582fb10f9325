import test_tabs { BoundingBox, BrowserTab, css }
import ../sounds { Silence, Speaker }
import ./coach { resume_at_creek }

with test_tabs, Speaker = Silence {}

fn space_between(left: BoundingBox, right: BoundingBox) -> F64 { right.x - left.x - left.width }

// Creek 12 is the widest, and wild creek 34 has three gaps of 1 in a row.
test "the map's stones and numbers each stand apart, from 360 wide" {
  set_time_limit(120s)
  tab = resume_at_creek(each(12, 34))
  for (width, height) in [(360, 640), (390, 800), (568, 320), (740, 360), (760, 900), (1280, 800)] {
    tab.resize(width, height)
    expect_to_stand_apart(tab)
  }
}

pub fn expect_to_stand_apart(tab: BrowserTab) {
  stones = tab.bounding_boxes(css(".map .stone, .map .moss"))
  for i in 1..stones.size { expect space_between(stones[i - 1], stones[i]) >= 1.9 }

  // Two numbers are either on different lines, or further apart than words are.
  numbers = tab.bounding_boxes(css(".map text"))
  for i, number in numbers {
    for later in numbers[i + 1..] {
      expect (later.y - number.y).abs() >= number.height or space_between(number, later) >= 4.0
    }
  }
}
