import test_tabs { BrowserTab, css, open_blank_tab, role, wait }
import ../helpers {
  Silence, bounce, bring_home, first_hops_route, open_link, short_link, short_route, splash_in,
  wait_for_replay,
}
import ../sounds { Speaker }

with test_tabs, Speaker = Silence {}

// The times when the game waits for the player.
type Wait = pause | seen_replay | result

fn play_until(tab: BrowserTab, awaited: Wait) {
  tab.press("r")
  match awaited {
    :pause => {
      bounce(tab, [:late, :late])
      tab.press("p")
    }
    :seen_replay => {
      splash_in(tab)
      wait_for_replay(tab)
      wait(3s)
    }
    :result => bring_home(tab, first_hops_route)
  }
}

fn has_gone_on(tab: BrowserTab, awaited: Wait) -> Bool {
  match awaited {
    :pause | :seen_replay => {
      not tab.is_visible("Paused") and tab.texts(css(".tally")) == ["2 bounces so far · par 10"]
    }
    :result => tab.has_text(css(".level"), "The Long Gap")
  }
}

test "whichever of the toolbar's buttons have been clicked or tapped, Space goes on with the game" {
  set_time_limit(120s)
  awaited = Wait.all[each(0..Wait.all.size)]
  is_by_touch = each(false, true)
  tab = open_blank_tab()
  if is_by_touch { tab.add_touch_screen() }
  tab.visit("/")
  tab.set_frame_rate(20)
  play_until(tab, awaited)
  focus = tab.texts(css("button:focus"))

  // These two would end the wait by themselves.
  others = "header button:not([aria-label='Pause'], [aria-label='Back to the start'])"
  buttons = [".level"]
    + ["1", "2", "3"].map(n => ".paces > :nth-child({n})")
    + ["3", "4"].map(n => ".paces + .tools > :nth-child({n})")
  expect tab.count(css(others)) == buttons.size
  for button in buttons {
    if is_by_touch { tab.tap(css(button)) } else { tab.click(css(button)) }
    if tab.is_visible(role(:dialog)) { tab.press("escape") }
    expect tab.texts(css("button:focus")) == focus
  }

  expect not has_gone_on(tab, awaited)
  tab.press("space")
  expect has_gone_on(tab, awaited) and not tab.is_visible(role(:dialog))
  expect tab.is_visible("Turn the sound on")
}

test "Space goes on with the game after a click on Keep too, whether or not that worked" {
  set_time_limit(120s)
  tab = open_link(short_link)
  tab.set_storage_full(each(false, true))
  bounce(tab, short_route[..2])
  tab.press("p")
  tab.click("Keep this creek")
  tab.press("space")
  expect not tab.is_visible("Paused")
}
