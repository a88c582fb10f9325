// The player's preferences, which are kept between visits.
import json { Json }
import storage

pub type Pace = gentle | usual | quick
Pace is Json

data Settings { pace: Pace = :usual }
Settings is Json

live saved = storage.slot("pogo-settings", Settings {})

pub live pace = @saved.value.pace

pub fn set_pace(chosen: Pace) { @saved.change(it => it.pace = chosen) }

pub table speed_of(chosen: Pace) -> F64 {
  :gentle => 0.65
  :usual  => 1.0
  :quick  => 1.45
}
