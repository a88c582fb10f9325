// What the keyboard does.
import widgets/shortcuts { Command }
import ./game
import ./settings
import ./sounds { Speaker }

pub type Action = pause | start_over | choose_creek | mute | help

pub live commands = [
  Command { id: Action.pause, label: "Pause or resume", keys: "p" },
  Command { id: Action.start_over, label: "Start over", keys: "r" },
  Command { id: Action.choose_creek, label: "Choose a creek", keys: "c" },
  Command { id: Action.mute, label: "Turn the sound off or on", keys: "m" },
  Command { id: Action.help, label: "How to play", keys: "?" },
]

var listener = shortcuts.Listener()

pub fn press_key(event: KeyEvent) {
  Speaker.wake()

  // A dialog keeps its own keys, but not those that are pressed while nothing has the focus.
  if game.dialog is not none { return }
  if event.key == " " { return press_space(event) }
  if event.repeat { return }
  match @listener.press(event, @commands) else return {
    :pause => game.toggle_pause()
    :start_over => game.start_over()
    :choose_creek => game.show(:creeks)
    :mute => settings.toggle_sound()
    :help => game.show(:help)
  }
}

// While the child is bouncing, and until a splash's replay has been seen, Space belongs to the
// game, whichever button has the focus. At other times that button gets it, unless the key was
// already down when the button appeared.
fn press_space(event: KeyEvent) {
  if game.is_asking and not event.target_is_self and not event.repeat { return }
  event.prevent_default()
  if not event.repeat { game.go_on() }
}
