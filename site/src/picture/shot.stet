// Turns a ride into what the picture shows at this instant.
import ../rules/beat
import ../rules/landing { Landing, Press }
import ../rules/ride { Ride }
import ./pose { Pose }

pub data Shot {
  // The stones are drawn as they stand at this landing, and the targets are measured from it.
  landing: Landing,
  child: Pose,

  // How far the needle has got, and the press whose target is lit.
  time: F64 = 0.0,
  lit: Press? = none,
  is_chosen: Bool = false,
  shows_targets: Bool = false,

  // A word or two above the child's head.
  callout: Text? = none,
  is_splashing: Bool = false,
}

pub fn Shot.of(ride: Ride) -> Shot {
  landing = ride.trip.now()
  match ride.phase {
    :riding => riding(ride)
    :home => Shot { landing, child: Pose.cheering(landing, ride.clock) }
    else => Shot { landing, child: Pose.sinking(landing, ride.clock), is_splashing: true }
  }
}

// The spot that the camera makes for. It looks ahead, so that all three targets are in view.
pub fn Shot.focus(self) -> F64 {
  ahead = if @landing.is_final() { 0.0 } else { 3.5 * F64(@landing.heading()) }
  F64(@landing.spot) + ahead
}

fn riding(ride: Ride) -> Shot {
  landing = ride.trip.now()
  child = Pose.bouncing(ride.trip.previous(), landing, ride.clock)
  Shot {
    landing,
    child: if ride.is_wobbling { child.wobbling(ride.clock) } else { child },
    time: ride.clock,
    lit: if ride.press is none { ride.open_window() } else { ride.press },
    is_chosen: ride.press is not none,
    shows_targets: not landing.is_final(),
    callout: callout_for(ride),
  }
}

fn callout_for(ride: Ride) -> Text? {
  if ride.clock >= beat.windows_open { return none }
  if ride.is_wobbling { "Wobble!" } else if ride.was_too_soon { "Not yet!" } else { none }
}
