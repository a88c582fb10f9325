// Turns a ride into what the picture shows at this instant.
import ../rules/beat
import ../rules/landing { Landing, Press }
import ../rules/review { Review }
import ../rules/ride { Ride, rewind_time }
import ../rules/trip { Trip }
import ./pose { Pose, between }

// A replay shows the bounce into the last chance and the bounce out of it, rests, and begins again.
const replay_length: F64 = 2.0 * beat.length + 200.0

pub data Shot {
  // The targets are measured from `landing`, and the stones are drawn as they stand in `stones`.
  landing: Landing,
  stones: Landing,
  child: Pose,

  // How far the needle has got, and the press whose target is lit.
  time: F64 = 0.0,
  lit: Press? = none,
  is_chosen: Bool = false,
  shows_targets: Bool = false,

  // The presses that get a tick, since they keep a way home.
  ticked: List<Press> = [],

  // In a replay, a ghost makes the bounce that the child should have made, and the trail is where
  // the child went instead.
  ghost: Pose? = none,
  trail: List<Landing> = [],

  // The sunken stones that the replay's words blame.
  marked: List<Int> = [],

  // A word or two above the child's head.
  callout: Text? = none,
  is_splashing: Bool = false,
}

pub fn Shot.of(ride: Ride) -> Shot {
  now = ride.trip.now()
  match ride.phase {
    :riding => riding(ride)
    :splashing(_) => Shot { ..at(now, Pose.sinking(now, ride.clock)), is_splashing: true }
    :rewinding(review) => rewinding(ride.trip, review, ride.clock / rewind_time)
    :replaying(review) => replaying(ride.trip, review, ride.clock.floor_mod(replay_length))
    :home => at(now, Pose.cheering(now, ride.clock))
  }
}

// The spot that the camera makes for. It looks ahead, so that all three targets are in view.
pub fn Shot.focus(self) -> F64 {
  ahead = if @landing.stride == 0 { 5.5 } else { 3.5 }
  if @shows_targets { return F64(@landing.spot) + ahead * F64(@landing.heading()) }

  // At home, the child cheers beside the result and not behind it.
  F64(@landing.spot) + if @landing.is_home() { 5.0 } else { 0.0 }
}

fn at(landing: Landing, child: Pose) -> Shot { Shot { landing, stones: landing, child } }

fn riding(ride: Ride) -> Shot {
  landing = ride.trip.now()
  child = Pose.bouncing(ride.trip.previous(), landing, ride.clock)
  Shot {
    ..at(landing, if ride.is_wobbling() { child.wobbling(ride.clock) } else { child }),
    time: ride.clock,
    lit: if ride.press is none { ride.open_window() } else { ride.press },
    is_chosen: ride.press is not none,
    shows_targets: not landing.is_final(),
    ticked: ride.guided_presses(),
    callout: callout_for(ride),
  }
}

fn callout_for(ride: Ride) -> Text? {
  if ride.clock >= beat.windows_open { return none }
  match ride.slip {
    some(:too_soon) => "Not yet!"
    some(:too_late) => "Too late!"
    none => if ride.is_wobbling() { "Wobble!" } else { none }
  }
}

// The child flies backward, from the splash to the take-off before the last chance.
fn rewinding(trip: Trip, review: Review, fraction: F64) -> Shot {
  place = between(F64(trip.presses.size), F64(max(review.index - 1, 0)), fraction)
  index = place.ceil().to_int_clamped(1, trip.presses.size)
  (from, to) = (trip.landings[index - 1], trip.landings[index])
  at(to, Pose.bouncing(from, to, (place - F64(index - 1)) * beat.touchdown))
}

fn replaying(trip: Trip, review: Review, time: F64) -> Shot {
  landing = trip.landings[review.index]
  is_chosen = review.mistake is some(press) and time >= beat.middle_of(press)
  arriving = Shot {
    ..at(landing, Pose.bouncing(trip.landings[max(review.index - 1, 0)], landing, time)),
    time,
    lit: if is_chosen { review.mistake } else { beat.window_at(time) },
    is_chosen,
    shows_targets: true,
    ticked: review.saving_presses,
    trail: trip.landings[review.index..],
    marked: if review.cause is :lost_moss(stones) { stones } else { [] },
  }

  if time < beat.length { arriving } else { leaving(arriving, review, time - beat.length) }
}

fn leaving(shot: Shot, review: Review, time: F64) -> Shot {
  (wrong, right) = (shot.trail[1], review.way_home[1])
  is_splashing = wrong.is_splash() and time >= beat.touchdown
  child = if is_splashing {
    Pose.sinking(wrong, time - beat.touchdown)
  } else {
    Pose { ..Pose.bouncing(shot.landing, wrong, time), mood: :worried }
  }

  ghost = Pose { ..Pose.bouncing(shot.landing, right, time), mood: :glad }
  Shot { ..shot, stones: wrong, child, ghost, is_splashing }
}
