import test_tabs { BrowserTab, becomes_true, css, role, wait }
import ./helpers { Silence, bounce, child_spot, open_creek, open_game, splash_in, wait_for_replay }

with test_tabs, Speaker = Silence {}

test "a pause holds the child still, ignores presses, and then takes the bounce again" {
  tab = open_game()
  bounce(tab, [:late, :late])
  wait(1100ms)
  tab.press("p")
  tab.click(css(".map"))
  tab.click(css(".scene"))
  wait(10s)
  expect tab.is_visible("Paused") and child_spot(tab) == -1.0
  expect tab.count(css(".window.chosen")) == 0

  tab.press("space")
  expect not tab.is_visible("Paused") and child_spot(tab) < -2.8
}

test "a wobble outlasts a pause, but a press after the pause isn't too late" {
  tab = open_game()
  bounce(tab, [:late])
  wait(1600ms)
  tab.press("space")
  expect tab.texts(css(".callout")) == ["Too late!"]
  tab.press("p")
  tab.press("p")
  expect tab.texts(css(".callout")) == ["Wobble!"]
  tab.press("space")
  expect tab.texts(css(".callout")) == ["Not yet!"]
}

test "a press that was made just before a pause stays chosen" {
  tab = open_game()
  bounce(tab, [:late, :late])
  wait(850ms)
  tab.press("space")
  tab.press("p")
  tab.press("p")
  expect child_spot(tab) == -3.0 and tab.count(css(".window.early.chosen")) == 1

  // This would have been a late press, for a stride of 3.
  wait(1350ms)
  tab.press("space")
  wait(300ms)
  expect tab.texts(css(".stride")) == ["1"]
}

test "the meter also resumes, and carries on from a replay" {
  tab = open_game()
  bounce(tab, [:late, :late, :late])
  wait_for_replay(tab)
  wait(2600ms)
  tab.press("p")
  tab.click("Bounce")
  expect not tab.is_visible("Paused") and tab.is_visible("Try from here")
  tab.press("space")
  expect not tab.is_visible("Try from here")
}

// The ghost appears as the child takes off from the last chance.
fn has_shown_take_off(tab: BrowserTab) -> Bool { tab.count(css(".phantom")) == 1 }

test "Space and the meter can't leave a replay until it has shown the take-off, whatever has the focus" {
  set_time_limit(120s)
  focused = each(
    "Try from here",
    "Show me the way",
    "Start over",
    "Bounce",
    "Back to the start",
    "Pause",
    "Choose a creek",
  )

  tab = open_game()
  splash_in(tab)
  wait_for_replay(tab)
  while not has_shown_take_off(tab) {
    tab.press_in(focused, "space")
    tab.fire_event("Bounce", "pointerdown")
    tab.press_in("Bounce", "enter")
    expect tab.is_visible("Slow-motion replay") and not tab.is_visible("Paused")

    // From a pause, Space only resumes.
    tab.press("p")
    tab.press_in(focused, "space")
    expect tab.is_visible("Slow-motion replay") and not tab.is_visible("Paused")
    wait(400ms)
  }

  tab.fire_event("Bounce", "pointerdown")
  expect not tab.is_visible("Slow-motion replay")
}

test "a replay is held for 2.5 seconds at the usual pace, and not again when it repeats" {
  set_time_limit(120s)
  (pace, held) = each(("Gentle pace", 3846ms), ("Usual pace", 2500ms), ("Quick pace", 1724ms))
  tab = open_game()
  splash_in(tab)
  tab.click(pace)
  wait_for_replay(tab)
  wait(held - 150ms)
  tab.press("space")
  expect tab.is_visible("Slow-motion replay")

  wait(300ms)
  expect has_shown_take_off(tab)
  if each(false, true) { expect becomes_true(10s, () => not has_shown_take_off(tab)) }
  tab.press("space")
  expect not tab.is_visible("Slow-motion replay")
}

test "leaving the tab pauses a trip that's under way, but not a wait on the bank" {
  tab = open_game()
  tab.hide()
  tab.show()
  expect not tab.is_visible("Paused")
  bounce(tab, [:late])
  tab.hide()
  tab.show()
  expect tab.is_visible("Paused")
}

test "leaving the tab between the first late press and take-off pauses the trip too" {
  tab = open_game()
  wait(1350ms)
  tab.press("space")
  tab.hide()
  tab.show()
  wait(10s)
  expect tab.is_visible("Paused") and child_spot(tab) == -4.0
}

test "reading the help in midstream doesn't cost a splash" {
  tab = open_game()
  bounce(tab, [:late, :late, :square])
  tab.press("?")
  expect tab.is_visible(role(:dialog, "How to play"))
  wait(10s)
  tab.press("escape")
  expect tab.is_visible("Paused") and child_spot(tab) < 0.0
  tab.press("space")
  expect not tab.is_visible("Paused") and not tab.is_visible(role(:dialog))
}

test "Space still bounces after a click on the toolbar, and the pace is kept" {
  tab = open_game()
  tab.click("Gentle pace")
  tab.click("Back to the start")

  // At 0.65 of the usual speed, the late window is open from 1.92 to 2.31 seconds.
  wait(2100ms)
  tab.press("space")
  expect tab.count(css(".window.late.chosen")) == 1

  tab.reload()
  expect tab.attribute("Gentle pace", "aria-pressed") == "true"
}

test "Space resumes after a click on a pace or the sound, but a button reached by Tab takes it" {
  tab = open_game()
  bounce(tab, [:late, :late])
  tab.press("p")
  tab.click("Gentle pace")
  tab.press("space")
  expect not tab.is_visible("Paused") and tab.attribute("Gentle pace", "aria-pressed") == "true"

  tab.press("p")
  tab.click("Turn the sound off")
  tab.press("space")
  expect not tab.is_visible("Paused") and tab.is_visible("Turn the sound on")

  tab.press("p")
  quick = role(:button, "Quick pace")
  for _ in 0..12 {
    if not tab.is_focused(quick) { tab.press("shift+tab") }
  }

  tab.press("space")
  expect tab.is_visible("Paused") and tab.attribute(quick, "aria-pressed") == "true"
}

test "after a click on a pace, Space leaves a replay only once it's been seen" {
  set_time_limit(120s)
  tab = open_creek(5)
  bounce(tab, [:late, :late, :late, :late, :late, :early, :late, :early])
  wait_for_replay(tab)
  tab.click("Gentle pace")
  tab.press("space")
  expect tab.is_visible("Slow-motion replay")

  expect becomes_true(10s, () => has_shown_take_off(tab))
  tab.click("Usual pace")
  tab.press("space")
  expect not tab.is_visible("Slow-motion replay") and not tab.has_text(css(".tally"), "0 bounces")
}

test "at the quick pace, the late window is open from 0.86 to 1.03 seconds" {
  tab = open_game()
  tab.click("Quick pace")
  tab.press("r")
  wait(960ms)
  expect tab.count(css(".window.late.lit")) == 1
}

test "a replay can be paused, and left by starting over" {
  tab = open_game()
  bounce(tab, [:late, :late, :late])
  wait_for_replay(tab)
  tab.press("p")
  tab.press("p")
  expect tab.is_focused("Try from here")
  tab.press("p")
  tab.press("r")
  expect not tab.is_visible("Paused") and not tab.is_visible("Try from here")
  expect child_spot(tab) == -4.0
}

test "nothing that a person might do at random breaks the page" {
  set_time_limit(120s)
  open_game().run_random_steps(60)
}
