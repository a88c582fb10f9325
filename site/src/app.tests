import test_tabs { becomes_true, css, wait }
import ./helpers { Silence, bounce, child_spot, open_game, splash_in, wait_for_replay }

with test_tabs, Speaker = Silence {}

test "the child waits on the bank until a late press" {
  tab = open_game()
  wait(4400ms)
  expect child_spot(tab) == -4.0
  tab.press("space")
  wait(1300ms)
  expect child_spot(tab) == -3.0
}

test "the creek, the meter and Enter on the meter all make a press" {
  tab = open_game()
  wait(1350ms)
  match each("creek", "meter", "enter") {
    "creek" => tab.click(css(".scene"))
    "meter" => tab.click("Bounce")
    else => tab.press_in("Bounce", "enter")
  }

  wait(300ms)
  expect tab.texts(css(".stride")) == ["1"]
}

test "a press in midair and a landing with no press are each pointed out" {
  tab = open_game()
  wait(300ms)
  tab.press("space")
  expect tab.texts(css(".callout")) == ["Not yet!"]
  bounce(tab, [:late])
  expect tab.texts(css(".callout")) == []
  wait(1600ms)
  expect tab.texts(css(".callout")) == ["Wobble!"] and tab.texts(css(".stride")) == ["1"]
}

test "a press just after a missed landing is too late, and a later one is too soon" {
  (delay, callout) = each((200ms, "Too late!"), (400ms, "Not yet!"))
  tab = open_game()
  wait(100ms)
  tab.press("space")
  expect tab.texts(css(".callout")) == ["Not yet!"]

  wait(1400ms + delay)
  tab.press("space")
  expect tab.texts(css(".callout")) == [callout]
  wait(1500ms)
  expect tab.texts(css(".stride")) == ["0"]
}

test "a second press just after a landing is too soon for the next" {
  tab = open_game()
  bounce(tab, [:late])
  wait(100ms)
  tab.press("space")
  expect tab.texts(css(".callout")) == ["Not yet!"]
}

test "holding Space down is one press" {
  tab = open_game()
  tab.key_down("space")
  wait(1350ms)
  tab.key_repeat("space")
  expect tab.count(css(".window.chosen")) == 0
}

test "a splash is followed by a replay of the last chance, which can be tried again" {
  set_time_limit(120s)
  tab = open_game()
  bounce(tab, [:late, :late, :square, :late])
  expect becomes_true(2s, () => tab.is_visible("Splash!"))
  expect child_spot(tab) == 4.0

  wait_for_replay(tab)
  expect tab.texts(css(".coach h2")) == ["Last chance: 1 bounce before the splash"]
  expect tab.texts(css(".coach p"))
    == ["You bounced 3, into open water. Square (2) would have kept a way home."]
  expect tab.count(css(".pin .tick")) == 1 and tab.count(css(".target.square .tick")) == 1

  // The child lands on the first stone, and then goes in at 4 while the ghost reaches 3.
  wait(2s)
  expect child_spot(tab) == 1.0
  wait(2600ms)
  expect child_spot(tab) == 4.0 and tab.count(css(".phantom [transform^='translate(150.0 ']")) == 1

  tab.press("space")
  expect not tab.is_visible("Try from here") and tab.texts(css(".stride")) == ["2"]
  bounce(tab, [:square])
  wait(1200ms)
  expect child_spot(tab) == 3.0
}

test "the bounce that tries again has no wobble, though the one before it was missed" {
  set_time_limit(120s)
  tab = open_game()
  bounce(tab, [:late])
  wait_for_replay(tab)
  tab.click("Try from here")
  expect tab.texts(css(".tally")) == ["3 bounces so far · par 10"]
  expect tab.texts(css(".callout")) == []
}

test "pressing Space all through the splash doesn't skip the replay" {
  tab = open_game()
  bounce(tab, [:late, :late, :late])
  for _ in 0..16 {
    wait(200ms)
    tab.press("space")
  }

  wait_for_replay(tab)
  tab.click("Start over")
  expect child_spot(tab) == -4.0 and tab.texts(css(".stride")) == ["0"]
}

test "a player who is still tapping when the replay begins gets to see it" {
  set_time_limit(120s)
  is_by_key = each(true, false)
  tab = open_game()
  splash_in(tab)
  for _ in 0..23 {
    wait(200ms)
    if is_by_key { tab.press("space") } else { tab.click("Bounce") }
  }

  // That was until 4.6 seconds after the splash, and none of those presses was kept for later.
  wait(800ms)
  expect tab.is_visible("Slow-motion replay") and tab.count(css(".diamond")) == 0
  if is_by_key { tab.press("space") } else { tab.click("Bounce") }
  expect tab.texts(css(".tally")) == ["2 bounces so far · par 10"]
}

test "the replay's own buttons work at once, by a click or by Enter" {
  set_time_limit(120s)
  (button, bounces) = each(("Try from here", 2), ("Show me the way", 2), ("Start over", 0))
  tab = open_game()
  splash_in(tab)
  wait(2600ms)
  if each(true, false) { tab.click(button) } else { tab.press_in(button, "enter") }
  expect tab.texts(css(".tally")) == ["{bounces} bounces so far · par 10"]
}
