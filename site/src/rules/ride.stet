// A trip as it's played in time: the beat, the presses, the splash and its replay.
import ./beat
import ./creek { Creek }
import ./landing { Landing, Press }
import ./review { Review }
import ./trip { Trip }

pub const splash_time = 1300.0
pub const rewind_time = 1100.0

// The replay, and the first landing after it, run at this fraction of the usual speed.
const slow_motion = 0.6

pub type Phase = riding | splashing(Review) | rewinding(Review) | replaying(Review) | home

// Something that has just happened, and can be heard.
pub type Cue =
  | window_opened(Press)
  | pressed(Press)
  | took_off(stride: Int)
  | got_lunch
  | splashed
  | came_home

// A bounce begins at take-off, so `trip.now()` is the landing that the child is falling toward.
pub type Ride {
  pub readonly trip: Trip,
  pub readonly phase: Phase = :riding,

  // This is the time since take-off while riding, and otherwise since the phase began.
  pub readonly clock: F64 = 0.0,

  // The press that has been made for this landing. Only the first one counts.
  pub readonly press: Press? = none,
  pub readonly was_too_soon: Bool = false,
  pub readonly is_wobbling: Bool = false,
  pub readonly wobbles: Int = 0,
  pub readonly splashes: Int = 0,
  is_easing_in: Bool = false,

  // The way home, if the player asked for it after the latest splash.
  guide: List<Landing> = [],
}

pub fn Ride.new(take creek: Creek) -> Ride { Ride { trip: Trip(creek) } }

// Returns the window that a press would be in now.
pub fn Ride.open_window(self) -> Press? {
  if @phase != :riding or @trip.now().is_final() or @press is not none { return none }
  beat.window_at(@clock)
}

// Returns the window that the press was in, or none if it didn't count.
pub fn Ride.push(edit self) -> Press? {
  window = @open_window()
  if window is not none { @press = window }
  @was_too_soon = @press is none and not @trip.now().is_final()
  window
}

// A step has to be shorter than a window, so that no window is skipped.
pub fn Ride.advance(edit self, milliseconds: F64) -> List<Cue> {
  require 0.0 <= milliseconds < beat.window

  before = @clock
  is_slow = @is_easing_in or @phase is :replaying(_)
  @clock += if is_slow { milliseconds * slow_motion } else { milliseconds }

  match @phase {
    :riding => return @keep_bouncing(before)
    :splashing(review) if @clock >= splash_time => @begin(:rewinding(review))
    :rewinding(review) if @clock >= rewind_time => @begin(:replaying(review))
    else => {}
  }

  []
}

// After a pause, the bounce is taken again from take-off, so that no window opens without warning.
// A press that was made before the pause stays chosen, since it's still that landing's first.
pub fn Ride.resume(edit self) {
  claim identical(self, Ride {
    ..old self,
    clock: if @phase == :riding { 0.0 } else { old @clock },
  })

  if @phase == :riding { @clock = 0.0 }
}

// Whether looking away now could cost the player something. A trip begins with its first late
// press, a moment before the child takes off.
pub fn Ride.is_under_way(self) -> Bool {
  @phase == :riding and (not @trip.presses.is_empty() or @press == some(:late))
}

// Takes the trip up again from the point of no return. It does nothing except during a replay.
pub fn Ride.carry_on(edit self, is_guided: Bool = false) {
  :replaying(review) = @phase else return
  @guide = if is_guided { review.way_home } else { [] }
  @trip.rewind()
  @begin(:riding)
  @is_easing_in = true
}

// Returns the guide's strides from here to home. It's empty if the child has strayed from it.
pub fn Ride.strides_ahead(self) -> List<Int> {
  here = @guide.find(@trip.now()) else return []
  @guide[here + 1..].map(landing => Int(landing.stride))
}

fn Ride.keep_bouncing(edit self, before: F64) -> List<Cue> {
  if @clock >= beat.length { return [@take_off()] }

  var cues = List<Cue>()
  if @open_window() is some(window) and beat.window_at(before) != some(window) {
    cues.push(:window_opened(window))
  }

  if before < beat.touchdown <= @clock and @touch_down() is some(cue) { cues.push(cue) }
  cues
}

fn Ride.touch_down(edit self) -> Cue? {
  if Review.of(@trip) is some(review) {
    @splashes += 1
    @begin(:splashing(review))
    return :splashed
  }

  if @trip.now().is_home() {
    @begin(:home)
    return :came_home
  }

  if @trip.now().has_lunch != @trip.previous().has_lunch { :got_lunch } else { none }
}

// With no press, the child keeps the stride but wobbles. Waiting on the spot isn't a wobble.
fn Ride.take_off(edit self) -> Cue {
  @is_wobbling = @press is none and @trip.now().stride > 0
  if @is_wobbling { @wobbles += 1 }
  @trip.bounce(@press else :square)
  @clock -= beat.length
  @press = none
  @was_too_soon = false
  @is_easing_in = false
  :took_off(@trip.now().stride)
}

fn Ride.begin(edit self, take phase: Phase) {
  @phase = phase
  @clock = 0.0
  @is_wobbling = false
}
