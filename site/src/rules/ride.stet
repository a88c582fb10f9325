// A trip as it's played in time: the beat, the presses, the splash and its replay.
import ./beat
import ./creek { Creek }
import ./landing { Landing, Press }
import ./review { Review }
import ./route { is_way_home, strides_get_home, strides_of_a_way_home }
import ./trip { Trip, has_bounced }

pub const splash_time = 1300.0
pub const rewind_time = 1100.0

// The replay, and the first landing after it, run at this fraction of the usual speed.
const slow_motion = 0.6

pub type Phase = riding | splashing(Review) | rewinding(Review) | replaying(Review) | home

spec fn Phase.fits(self, trip: Trip) -> Bool {
  match self {
    :riding => true
    :splashing(review) | :rewinding(review) | :replaying(review) => Review.of(trip) == review
    :home => trip.now().is_home()
  }
}

// Something that has just happened, and can be heard.
pub type Cue =
  | window_opened(Press)
  | pressed(Press)
  | took_off(stride: Int)
  | got_lunch
  | splashed
  | came_home

// A bounce that took off from a landing with no press. The miss shows as a wobble for the whole
// bounce, even after a pause, since resuming takes the same bounce again and doesn't undo it. But a
// press can be too late for that landing only while the miss is fresh, and a pause ends that.
type Miss = fresh | before_pause

// What was wrong with the latest press in midair. This is only ever shown, and counts for nothing.
pub type Slip = too_soon | too_late

// A bounce begins at take-off, so `trip.now()` is the landing that the child is falling toward.
pub type Ride {
  pub readonly trip: Trip,
  pub readonly phase: Phase = :riding,

  // This is the time since take-off while riding, and otherwise since the phase began.
  pub readonly clock: F64 = 0.0,

  // The press that has been made for this landing. Only the first one counts.
  pub readonly press: Press? = none,
  pub readonly slip: Slip? = none,
  pub readonly splashes: Int = 0,
  is_easing_in: Bool = false,

  // This is none if the last landing had a press, or if the bounce began by starting or trying
  // again.
  miss: Miss? = none,

  // The way home, if the player asked for it after the latest splash.
  guide: List<Landing> = [],
}
  // The review that's shown is always that of the trip in hand, and a guide always leads home.
  claim @phase.fits(@trip)
  claim @guide.is_empty() or is_way_home(@guide)

  // The child never bounces on from a splash or from home, and no press is kept for either.
  claim if @trip.now().is_final() { @press is none }
  claim if @phase == :riding {
    0.0 <= @clock < if @trip.now().is_final() { beat.touchdown } else { beat.length }
  }

  // Nobody is told that they were too late unless they have just missed a landing.
  claim if @slip == some(:too_late) { @miss == some(:fresh) }
  claim if @miss is not none { @phase == :riding }

  // Only a take-off or trying again changes the trip, and only a push or a take-off the press.
  claim every pub method { @trip.creek == old @trip.creek }
  claim every pub method except [advance, carry_on] { @trip == old @trip and @phase == old @phase }
  claim every pub method except [advance, push] { @press == old @press }
  claim every pub method except [carry_on] { @guide == old @guide }
  claim every pub method except [advance] { @splashes == old @splashes }

pub fn Ride.new(take creek: Creek) -> Ride {
  claim result.trip.creek == creek and result.trip.landings == [creek.start]
  claim result.phase == :riding and result.press is none and result.clock == 0.0
  claim result.trip.wobble_count() == 0 and result.splashes == 0 and result.miss is none

  Ride { trip: Trip(creek) }
}

// Returns the window that a press would be in now.
pub fn Ride.open_window(self) -> Press? {
  if @phase != :riding or @trip.now().is_final() or @press is not none { return none }
  beat.window_at(@clock)
}

// Returns the window that the press was in, or none if it didn't count.
pub fn Ride.push(edit self) -> Press? {
  // A landing's first press in a window is kept, and nothing else counts.
  spec is_first = old @press is none and old @phase == :riding and not (old @trip).now().is_final()
  claim result == if is_first { beat.window_at(old @clock) } else { none }
  claim @press == if result is none { old @press } else { result }
  claim identical(self, Ride { ..old self, press: @press, slip: @slip })

  window = @open_window()
  if window is not none {
    @press = window
    @slip = none
  } else if @miss == some(:fresh) and @clock < beat.too_late_time {
    @slip = :too_late
  } else if @press is none and not @trip.now().is_final() {
    @slip = :too_soon
  }

  window
}

// A step has to be shorter than a window, so that no window is skipped.
pub fn Ride.advance(edit self, milliseconds: F64) -> List<Cue> {
  require 0.0 <= milliseconds < beat.window

  // The child takes off when the last window closes, and at no other time.
  spec time = old @clock + (old self).scaled(milliseconds)
  spec takes_off = old @phase == :riding and time >= beat.length
  claim result.any(cue => cue is :took_off(_)) == takes_off

  // That's one bounce, by the press that was kept or by none, and the next landing begins with
  // none.
  claim if takes_off {
    has_bounced(old @trip, old @press, @trip) and @press is none
  } else {
    @trip == old @trip and @press == old @press
  }

  claim if takes_off {
    @miss == (if old @press is none { some(:fresh) } else { none }) and @slip is none
  }

  claim if not takes_off and @phase == :riding { @miss == old @miss }

  spec wobbles = takes_off and old @press is none and (old @trip).now().stride > 0
  claim @trip.wobble_count() == (old @trip).wobble_count() + if wobbles { 1 } else { 0 }

  // The trip ends, once, at the moment when the child comes down in the water or at home.
  spec touches_down = old @phase == :riding and old @clock < beat.touchdown <= time
  spec splashes = touches_down and (old @trip).now().is_splash()
  claim @splashes == old @splashes + if splashes { 1 } else { 0 }
  claim if old @phase == :riding {
    (@phase is :splashing(_)) == splashes
  } else {
    @phase != :riding
  }

  claim result.has(:came_home) == (touches_down and (old @trip).now().is_home())
  claim result.has(:splashed) == splashes
  claim (@phase == :home) == (old @phase == :home or result.has(:came_home))

  // The clock never stalls, and a splash goes on to its replay, which then waits for the player.
  claim identical(
    @clock,
    if takes_off { time - beat.length } else if @phase == old @phase { time } else { 0.0 },
  )
  claim match old @phase {
    :splashing(review) if time >= splash_time => @phase == :rewinding(review)
    :rewinding(review) if time >= rewind_time => @phase == :replaying(review)
    :riding => @phase is :riding | :splashing(_) | :home
    else => @phase == old @phase
  }

  clock = @clock + @scaled(milliseconds)
  match @phase {
    :riding if clock >= beat.length => return [@take_off(clock - beat.length)]
    :riding => return @keep_bouncing(clock)
    :splashing(review) if clock >= splash_time => @begin(:rewinding(review))
    :rewinding(review) if clock >= rewind_time => @begin(:replaying(review))
    else => @clock = clock
  }

  []
}

// After a pause, the bounce is taken again from take-off, so that no window opens without warning.
// A press that was made before the pause stays chosen, since it's still that landing's first.
pub fn Ride.resume(edit self) {
  claim identical(self, Ride {
    ..old self,
    clock: if @phase == :riding { 0.0 } else { old @clock },
    miss: if old @miss is none { none } else { :before_pause },
    slip: @slip,
  })

  if @phase == :riding { @clock = 0.0 }
  if @miss is not none { @miss = :before_pause }
  if @slip == some(:too_late) { @slip = none }
}

// With no press, the child keeps the stride but wobbles. Waiting on the spot isn't a wobble.
pub fn Ride.is_wobbling(self) -> Bool { @miss is not none and @trip.now().stride > 0 }

// Whether looking away now could cost the player something. A trip begins with its first late
// press, a moment before the child takes off.
pub fn Ride.is_under_way(self) -> Bool {
  claim if @phase == :riding and not result {
    @trip.now().bounce(@press else :square) == @trip.now()
  }

  @phase == :riding and (not @trip.presses.is_empty() or @press == some(:late))
}

// Whether there has been a splash, and its replay has yet to show the take-off from the last
// chance.
pub fn Ride.is_replay_unseen(self) -> Bool {
  match @phase {
    :splashing(_) | :rewinding(_) => true
    :replaying(_) => @clock < beat.length
    :riding | :home => false
  }
}

// Takes the trip up again from the point of no return. It does nothing except during a replay.
pub fn Ride.carry_on(edit self, is_guided: Bool = false) {
  claim if old @phase is :replaying(review) {
    @phase == :riding and @clock == 0.0 and @trip.landings == (old @trip).landings[..=review.index]
  } else {
    identical(self, old self)
  }

  // It forgives a miss at the last chance or after it, and no other.
  claim if old @phase is :replaying(review) {
    @trip.presses == (old @trip).presses[..review.index] and @miss is none
  }

  // The guide is there just when it's asked for.
  claim if old @phase is :replaying(_) { @strides_ahead().is_empty() != is_guided }

  :replaying(review) = @phase else return
  @guide = if is_guided { review.way_home } else { [] }
  @trip.rewind()
  @phase = :riding
  @clock = 0.0
  @is_easing_in = true
}

// Returns the guide's strides from here to home. It's empty if the child has strayed from it.
pub fn Ride.strides_ahead(self) -> List<Int> {
  claim result.is_empty() or strides_get_home(@trip.now(), result)

  here = @guide.find(@trip.now()) else return []
  proof strides_of_a_way_home(@guide, here)
  @guide[here + 1..].map(landing => Int(landing.stride))
}

// Returns the presses that the guide ticks at this landing.
pub fn Ride.guided_presses(self) -> List<Press> {
  claim result.is_empty() == @strides_ahead().is_empty()
  claim every press in result {
    strides_get_home(@trip.now().bounce(press), @strides_ahead()[1..])
  }

  next_stride = @strides_ahead().first()
  Press.all.filter(press => next_stride == some(@trip.now().stride_after(press)))
}

// A child who makes a ticked press is then shown the rest of the same strides.
pub proof fn the_guide_stays(before: Ride, press: Press, after: Ride) {
  require before.guided_presses().has(press) and has_bounced(before.trip, press, after.trip)
  require after.guide == before.guide
  claim after.strides_ahead() == before.strides_ahead()[1..]

  guide = before.guide
  if guide.find(before.trip.now()) is some(here) {
    prove here + 1 < guide.size and after.trip.now() == guide[here + 1]
    prove every earlier in 0..=here { guide[earlier] != guide[here + 1] } by {
      strides_of_a_way_home(guide, earlier)
    }

    prove guide.find(after.trip.now()) == here + 1
  }
}

// Returns how far the clock moves in this much time.
fn Ride.scaled(self, milliseconds: F64) -> F64 {
  is_slow = @is_easing_in or @phase is :replaying(_)
  if is_slow { milliseconds * slow_motion } else { milliseconds }
}

fn Ride.keep_bouncing(edit self, clock: F64) -> List<Cue> {
  proved require @phase == :riding and 0.0 <= clock < beat.length

  before = @clock
  touches_down = before < beat.touchdown <= clock
  if touches_down and @trip.now().is_final() { return [@finish()] }

  @clock = clock
  var cues = List<Cue>()
  if @open_window() is some(window) and beat.window_at(before) != some(window) {
    cues.push(:window_opened(window))
  }

  if touches_down and @trip.now().has_lunch != @trip.previous().has_lunch { cues.push(:got_lunch) }
  cues
}

fn Ride.finish(edit self) -> Cue {
  proved require @trip.now().is_final()

  if Review.of(@trip) is some(review) {
    @splashes += 1
    @begin(:splashing(review))
    return :splashed
  }

  @begin(:home)
  :came_home
}

fn Ride.take_off(edit self, clock: F64) -> Cue {
  proved require @phase == :riding and 0.0 <= clock < beat.windows_open

  @miss = if @press is none { :fresh } else { none }
  @trip.bounce(@press)
  @clock = clock
  @press = none
  @slip = none
  @is_easing_in = false
  :took_off(@trip.now().stride)
}

// Begins a phase in which the child isn't bouncing, so nothing is left of the last bounce.
fn Ride.begin(edit self, take phase: Phase) {
  proved require phase.fits(@trip)

  @phase = phase
  @clock = 0.0
  @miss = none
  @slip = none
}
