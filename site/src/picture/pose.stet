// Where the child is, and how they're bent, at each moment of a bounce.
import math { pi }
import ../rules/beat
import ../rules/landing { Landing }

// These are in the picture's pixels.
pub const unit = 50.0
pub const ground_y = 326.0

pub type Mood = keen | worried | glad

// `spot` is in units along the creek, `lift` is in pixels, `squash` is from 0 to 1, and `lean` is
// in degrees toward the way that the child is facing.
pub data Pose {
  spot: F64,
  heading: Int,
  has_lunch: Bool,
  lift: F64 = 0.0,
  squash: F64 = 0.0,
  lean: F64 = 0.0,
  mood: Mood = :keen,
}

pub fn x_of(spot: Int) -> F64 { F64(spot) * unit }

pub fn between(from: F64, to: F64, fraction: F64) -> F64 { from + (to - from) * fraction }

pub fn arc_height(stride: Int) -> F64 { 52.0 + 17.0 * F64(stride) }

// `time` is from take-off, as in beat.stet.
pub fn Pose.bouncing(from: Landing, to: Landing, time: F64) -> Pose {
  most_lean = 2.5 * F64(to.stride)
  if time < beat.touchdown {
    flown = time / beat.touchdown
    return Pose {
      ..Pose.standing(from),
      spot: between(F64(from.spot), F64(to.spot), flown),
      lift: arc_height(to.stride) * 4.0 * flown * (1.0 - flown),
      lean: most_lean * (pi * flown).cos(),
    }
  }

  // The spring squashes quickly, so that it's deepest in the square window, and then lets go.
  sprung = min((time - beat.touchdown) / (beat.length - beat.touchdown), 1.0)
  squash = (pi * sprung.pow(0.55)).sin()
  Pose { ..Pose.standing(to), squash, lean: -most_lean * (pi * sprung).cos() }
}

// The child goes under, and bobs up to the shoulders.
pub fn Pose.sinking(at: Landing, time: F64) -> Pose {
  bob = (-time / 330.0).exp() * (time / 130.0).cos()
  Pose { ..Pose.standing(at), lift: -74.0 * (1.0 - bob), mood: :worried }
}

pub fn Pose.cheering(at: Landing, time: F64) -> Pose {
  hop = (time / 190.0).sin()
  Pose {
    ..Pose.standing(at),
    lift: 34.0 * max(hop, 0.0),
    squash: 0.6 * max(-hop, 0.0),
    mood: :glad,
  }
}

// The child rocks from side to side, less and less.
pub fn Pose.wobbling(self, time: F64) -> Pose {
  rocking = 15.0 * (time / 55.0).sin() * max(1.0 - time / beat.windows_open, 0.0)
  Pose { ..self, lean: @lean + rocking, mood: :worried }
}

fn Pose.standing(at: Landing) -> Pose {
  Pose { spot: F64(at.spot), heading: at.heading(), has_lunch: at.has_lunch }
}
