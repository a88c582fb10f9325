// The game's sounds, which are all made from plain tones.
import browser
import ./rules/landing { Press }
import ./rules/ride { Cue }

// A tone slides from one pitch to another as it fades. Pitches are in hertz, and times in seconds.
data Tone { from: F64, to: F64, length: F64, volume: F64, delay: F64 = 0.0 }

pub port Speaker {
  // A browser allows sound only after a click or a key press, so this is called for each of those.
  wake()
  play(cue: Cue)
}

pub data WebAudio {}

pub WebAudio is Speaker {
  fn wake(self) { start_audio() }
  fn play(self, cue: Cue) { play_tones(tones_of(cue)) }
}

var audio: AudioContext? = none

action start_audio() {
  restart if running

  if @audio is none and window.supports("AudioContext") { @audio = AudioContext() }
  context = @audio else return
  await context.resume() catch BrowserError(_) { @audio = none }
}

// Tones that were sent to a suspended context would all sound at once when it woke.
fn play_tones(tones: [Tone]) {
  context = @audio else return
  if context.state != :running { return }
  for tone in tones { sound(context, tone) }
}

// The windows tick upward in pitch, so a landing can be timed by ear.
table pitch_of(press: Press) -> F64 {
  :early  => 523.0
  :square => 659.0
  :late   => 784.0
}

fn tones_of(cue: Cue) -> List<Tone> {
  match cue {
    :window_opened(press) => [note(pitch_of(press), length: 0.06, volume: 0.04)]
    :pressed(press) => [note(pitch_of(press), length: 0.25, volume: 0.16)]
    :took_off(stride) => [
      Tone { from: 110.0, to: 220.0 + 70.0 * F64(stride), length: 0.3, volume: 0.13 },
    ]
    :got_lunch => tune([1047.0, 1319.0])
    :came_home => tune([523.0, 659.0, 784.0, 1047.0, 784.0, 1047.0])
    :splashed => [Tone { from: 420.0, to: 50.0, length: 0.45, volume: 0.3 }] + bubbles()
  }
}

fn note(pitch: F64, length: F64 = 0.3, volume: F64 = 0.14) -> Tone {
  Tone { from: pitch, to: pitch, length, volume }
}

fn tune(pitches: [F64]) -> List<Tone> {
  List.filled_by(pitches.size, i => Tone { ..note(pitches[i]), delay: 0.11 * F64(i) })
}

fn bubbles() -> List<Tone> {
  List.filled_by(7, i => {
    pitch = F64(300 + i * 370 % 500)
    Tone { from: pitch, to: 2.0 * pitch, length: 0.07, volume: 0.09, delay: 0.15 + 0.08 * F64(i) }
  })
}

fn sound(context: AudioContext, tone: Tone) {
  start = context.current_time + tone.delay
  end = start + tone.length
  oscillator = OscillatorNode(context, type: :triangle)
  oscillator.frequency.set_value_at_time(tone.from, start)
  oscillator.frequency.exponential_ramp_to_value_at_time(tone.to, end)
  loudness = GainNode(context)
  loudness.gain.set_value_at_time(tone.volume, start)
  loudness.gain.exponential_ramp_to_value_at_time(0.001, end)
  oscillator.connect(loudness)
  loudness.connect(context.destination)
  oscillator.start(start)
  oscillator.stop(end)
}
