// A creek that can be played. The only way to make one is to find its round trip.
import ./landing { Ground, Landing, Press }
import ./route { gets_home, is_doomed, shortest_route }

pub type Creek { pub readonly start: Landing, pub readonly round_trip: List<Press> }
  claim @start == Landing.first(@start.spots)
  claim gets_home(@start, @round_trip)
  claim every other: List<Press> {
    if gets_home(@start, other) { @round_trip.size <= other.size }
  }

// Returns none if nobody could fetch the lunchbox over these stones.
pub fn Creek.verified(spots: List<Ground>) -> Creek? {
  claim (result is none) == is_doomed(Landing.first(spots))
  claim if result is some(creek) { creek.start.spots == spots }

  start = Landing.first(spots)
  Creek { start, round_trip: try shortest_route(start) }
}

pub fn Creek.width(self) -> Int { @start.spots.size }

// The fewest bounces in which the round trip can be made.
pub fn Creek.par(self) -> Int { @round_trip.size }
