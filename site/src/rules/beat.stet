// The timing of one bounce, in milliseconds from take-off at the usual pace. The early window is
// the end of the fall, the square one is while the spring squashes, and the late one is its
// rebound.
import ./landing { Press }

pub const window = 250.0
pub const touchdown = 1000.0
pub const windows_open: F64 = touchdown - window
pub const length: F64 = touchdown + 2.0 * window

// For this long after taking off from a missed landing, a press is taken as meant for that landing.
pub const too_late_time = 250.0

// Returns the window that's open at this time, if any is.
pub fn window_at(time: F64) -> Press? {
  if time < windows_open or time >= length { return none }
  if time < touchdown { :early } else if time < touchdown + window { :square } else { :late }
}

pub fn middle_of(press: Press) -> F64 { touchdown + (F64(press.change) + 0.5) * window }

expect Press.all.all(press => window_at(middle_of(press)) == press)
expect [0.0, 749.0, 1500.0].all(time => window_at(time) is none)
expect [750.0, 999.0].all(time => window_at(time) == some(:early))
expect [1000.0, 1249.0].all(time => window_at(time) == some(:square))
expect [1250.0, 1499.0].all(time => window_at(time) == some(:late))
