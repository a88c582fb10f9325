// The player's preferences, which are kept between visits.
import json { Json }
import storage
import ./saves/failures

pub type Pace = gentle | usual | quick
Pace is Json

data Settings { pace: Pace = :usual, is_muted: Bool = false }
Settings is Json

live saved = storage.slot("pogo-settings", Settings {}, shows_notice: false)

pub live pace = @saved.value.pace
pub live is_muted = @saved.value.is_muted

fn change(make_change: pure fn(edit Settings)) {
  @saved.change(make_change)
  failures.report(:settings, @saved.has_failed)
}

pub fn set_pace(chosen: Pace) { change(it => it.pace = chosen) }

pub fn toggle_sound() { change(it => it.is_muted = not it.is_muted) }

pub table speed_of(chosen: Pace) -> F64 {
  :gentle => 0.65
  :usual  => 1.0
  :quick  => 1.45
}
