// The game's state, and all that the player can do to it.
import ./picture/shot { Shot }
import ./rules/levels { Level }
import ./rules/ride { Ride }

// A slow frame counts as no more than this many milliseconds, so a stutter can't skip a window.
const longest_frame = 50.0

// The camera closes most of the distance to where it should be in this many milliseconds.
const camera_lag = 480.0

pub var level = Level.numbered(1)
pub var ride = Ride(@level.creek)
pub var camera = Shot.of(@ride).focus()

pub live shot = Shot.of(@ride)

task play {
  var last_frame = await Window.next_frame()
  loop {
    now = await Window.next_frame()
    advance((now - last_frame).clamp(0.0, longest_frame))
    last_frame = now
  }
}

fn advance(milliseconds: F64) {
  _ = @ride.advance(milliseconds)
  @camera += (@shot.focus() - @camera) * (1.0 - (-milliseconds / camera_lag).exp())
}

pub fn push() { _ = @ride.push() }

pub fn carry_on() { @ride.carry_on() }

pub fn start_over() { @ride = Ride(@level.creek) }
