import test_tabs { BrowserTab, css, role }
import ../helpers { Milestone, Silence, bounce, open_game, play_until, short_link, short_route }
import ../sounds { Speaker }

with test_tabs, Speaker = Silence {}

fn has_gone_on(tab: BrowserTab, from: Milestone) -> Bool {
  if from == :result { return tab.has_text(css(".level"), "The Long Gap") }
  not tab.is_visible("Paused") and tab.texts(css(".tally")) == ["2 bounces so far · par 10"]
}

test "whichever of the toolbar's buttons have been clicked or tapped, Space goes on with the game" {
  set_time_limit(120s)

  // These are the times when the game waits for the player.
  awaited = each(Milestone.paused, Milestone.replay_seen, Milestone.result)
  is_by_touch = each(false, true)
  tab = open_game(is_by_touch: is_by_touch)
  tab.press("r")
  play_until(tab, awaited)
  focus = tab.texts(css("button:focus"))

  // These two would end the wait by themselves.
  others = "header button:not([aria-label='Pause'], [aria-label='Back to the start'])"
  buttons = [".level"]
    + ["1", "2", "3"].map(n => ".paces > :nth-child({n})")
    + ["3", "4"].map(n => ".paces + .tools > :nth-child({n})")
  expect tab.count(css(others)) == buttons.size
  for button in buttons {
    if is_by_touch { tab.tap(css(button)) } else { tab.click(css(button)) }
    if tab.is_visible(role(:dialog)) { tab.press("escape") }
    expect tab.texts(css("button:focus")) == focus
  }

  expect not has_gone_on(tab, awaited)
  tab.press("space")
  expect has_gone_on(tab, awaited) and not tab.is_visible(role(:dialog))
  expect tab.is_visible("Turn the sound on")
}

test "Space goes on with the game after a click on Keep too, whether or not that worked" {
  set_time_limit(120s)
  tab = open_game(short_link)
  tab.set_storage_full(each(false, true))
  bounce(tab, short_route[..2])
  tab.press("p")
  tab.click("Keep this creek")
  tab.press("space")
  expect not tab.is_visible("Paused")
}
