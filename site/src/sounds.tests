import test_tabs { wait }
import ./helpers { Silence, bounce, open_game, wait_for_replay }

test "a landing is heard, until the sound is turned off" with test_tabs, Speaker = Silence {} {
  tab = open_game()
  bounce(tab, [:square])
  expect Speaker.play.calls.map(call => call.args.cue)
    == [:window_opened(:early), :window_opened(:square), :pressed(:square), :took_off(0)]

  tab.press("m")
  tab.reload()
  wait(3s)
  expect Speaker.play.calls.size == 4

  tab.click("Turn the sound on")
  wait(3s)
  expect Speaker.play.calls.size > 4
}

test "the browser takes the real tones of a trip and a splash" with test_tabs {
  set_time_limit(120s)
  tab = open_game()
  tab.click("Usual pace")
  bounce(tab, [:late, :late, :late])
  wait_for_replay(tab)
}
