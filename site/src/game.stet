// The game's state, and all that the player can do to it.
import storage
import ./picture/shot { Shot }
import ./rules/levels { Level, LevelNumber }
import ./rules/progress { Progress, stars_of }
import ./rules/ride { Ride }

// A slow frame counts as no more than this many milliseconds, so a stutter can't skip a window.
const longest_frame = 50.0

// The camera closes most of the distance to where it should be in this many milliseconds.
const camera_lag = 480.0

// The result waits this long, so that a press meant for the last landing doesn't dismiss it.
const cheering_time = 900.0

live saved = storage.slot("pogo-progress", Progress {})
pub live progress = @saved.value

pub var level = Level.numbered(@progress.level)
pub var ride = Ride(@level.creek)
pub var camera = Shot.of(@ride).focus()

pub live shot = Shot.of(@ride)
pub live shows_result = @ride.phase == :home and @ride.clock >= cheering_time

task play {
  var last_frame = await Window.next_frame()
  loop {
    now = await Window.next_frame()
    advance((now - last_frame).clamp(0.0, longest_frame))
    last_frame = now
  }
}

fn advance(milliseconds: F64) {
  if @ride.advance(milliseconds).has(:came_home) { record_finish() }
  @camera += (@shot.focus() - @camera) * (1.0 - (-milliseconds / camera_lag).exp())
}

fn record_finish() {
  (number, stars) = (@level.number, stars_of(@ride))
  @saved.change(it => it.record(number, stars))
}

pub fn open(number: LevelNumber) {
  @level = Level.numbered(number)
  start_over()
  @camera = @shot.focus()
  @saved.change(it => it.level = number)
}

pub fn push() { _ = @ride.push() }

pub fn carry_on() { @ride.carry_on() }

pub fn start_over() { @ride = Ride(@level.creek) }
