// What can be seen and read on each size of screen, from the smallest that README.md supports.
import test_tabs { BoundingBox, BrowserTab, css, open_blank_tab, wait }
import ./app { bounce, wait_for_replay }
import ./panels/finish { best_route, wait_for_result }
import ./picture/marks { far_from_the_moss }
import ./rules/landing { Press }
import ./sounds { Silence, Speaker }

with test_tabs, Speaker = Silence {}

// These are phones either way up, the windows just past each change of layout, and laptops.
const sizes: List<(Int, Int)> = [
  (360, 640), (390, 800), (568, 320), (640, 360), (740, 360), (932, 430), (568, 500), (705, 481),
  (768, 1024), (1366, 650), (1280, 800),
]

// Buttons are larger on a touch screen, so that's the harder case.
fn open_by_touch(creek: Int) -> BrowserTab {
  tab = open_blank_tab()
  tab.add_touch_screen()
  tab.visit("/")
  tab.set_frame_rate(20)
  tab.tap("Choose a creek")
  tab.tap(css("[data-level='{creek}']"))
  tab
}

fn is_within(inner: BoundingBox, outer: BoundingBox) -> Bool {
  outer.x <= inner.x
    and inner.x + inner.width <= outer.x + outer.width + 0.5
    and outer.y <= inner.y
    and inner.y + inner.height <= outer.y + outer.height + 0.5
}

// Resizes the window, and expects every part to be in it, and none to cover another.
fn expect_to_fit(tab: BrowserTab, width: Int, height: Int, parts: Str) {
  tab.resize(width, height)
  window = BoundingBox { x: 0.0, y: 0.0, width: F64(width), height: F64(height) }
  boxes = tab.bounding_boxes(css(parts))
  for i, box in boxes {
    expect is_within(box, window) and not boxes[..i].any(other => other.overlaps(box))
  }
}

const game_parts = "button, .map, .coach h2, .coach p, .coach small"

test "a replay's words, its buttons and the meter fit without scrolling" {
  set_time_limit(120s)

  // Each blames moss. The second has two saving presses and the third a miss, which take more
  // words.
  (creek, presses) = each(
    (5, List.filled(5, Press.late) + [:early, :late, :early]),
    (7, List.filled(5, Press.late) + [:early, :early, :early, :late, :late]),
    (12, far_from_the_moss),
  )

  tab = open_by_touch(creek)
  bounce(tab, presses)
  wait_for_replay(tab)
  for (width, height) in sizes { expect_to_fit(tab, width, height, game_parts) }
}

test "a trip fits too, with numbers that can be read and labels that stand apart" {
  set_time_limit(120s)
  tab = open_by_touch(each(6, 12))
  bounce(tab, [:late, :late])
  wait(200ms)
  tab.press("space")
  for (width, height) in sizes {
    expect_to_fit(tab, width, height, game_parts)

    // A line of 12px type is 14px high.
    numbers = tab.bounding_boxes(css(".pin text, .gap text, .callout"))
    expect numbers.all(number => number.height >= 14.0)

    labels = tab.bounding_boxes(css(".meter small"))
    for i in 1..labels.size {
      expect labels[i].x - labels[i - 1].x - labels[i - 1].width >= 4.0
    }
  }
}

test "the result fits, and hides neither the cheering child nor the meter" {
  set_time_limit(120s)
  tab = open_by_touch(1)
  bounce(tab, best_route)
  wait_for_result(tab)
  wait(1s)
  for (width, height) in sizes {
    expect_to_fit(tab, width, height, "header button, .child, .finish, .meter")
    card = tab.bounding_box(css(".finish"))
    expect tab.bounding_boxes(css(".finish :is(h2, li, button)")).all(part => is_within(part, card))
  }
}

test "at the top of the highest bounce, neither the toolbar nor a callout hides the child's head" {
  set_time_limit(120s)
  tab = open_by_touch(5)
  bounce(tab, [:late, :late, :late, :late, :late, :square, :late])
  wait(450ms)
  tab.press("space")
  expect tab.texts(css(".stride")) == ["6"] and tab.texts(css(".callout")) == ["Not yet!"]
  for (width, height) in sizes {
    expect_to_fit(tab, width, height, "header .level, header .tools, .child .helmet, .callout")
    toolbar = tab.bounding_boxes(css("header .level, header .tools"))
    expect toolbar.all(part => part.y + part.height <= tab.bounding_box(css(".child")).y)
  }
}
