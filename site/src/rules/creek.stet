// A creek that can be played. The only way to make one is to find its round trip.
import ./landing { Ground, Landing, Press }
import ./route { bounces_in, ends_at_home, gets_home, is_doomed, is_path, shortest_route }

pub type Creek { pub readonly start: Landing, pub readonly round_trip: List<Press> }
  claim @start == Landing.first(@start.spots) and @start.is_start()
  claim gets_home(@start, @round_trip)
  claim every other: List<Press> {
    if gets_home(@start, other) { @round_trip.size <= other.size }
  }

  // The same holds when rests are free, as they are for the player.
  claim bounces_in(@start, @round_trip) == @round_trip.size
  claim every other: List<Press> {
    if gets_home(@start, other) { @round_trip.size <= bounces_in(@start, other) }
  }

// Returns none if nobody could fetch the lunchbox over these stones.
pub fn Creek.verified(spots: List<Ground>) -> Creek? {
  claim (result is none) == is_doomed(Landing.first(spots))
  claim if result is some(creek) { creek.start.spots == spots }

  start = Landing.first(spots)
  Creek { start, round_trip: try shortest_route(start) }
}

pub fn Creek.width(self) -> Int { @start.spots.size }

// The fewest bounces in which the round trip can be made.
pub fn Creek.par(self) -> Int { @round_trip.size }

// What a round trip is, in spots and stones. These claims don't mention `gets_home`, `is_home` or
// `is_start`, so a slip in one of those can't leave the creek's claims true but empty.
pub proof fn goes_there_and_back(creek: Creek, stops: [Landing]) {
  require is_path(stops, creek.round_trip) and stops[0] == creek.start

  spec (first, last) = (stops[0], stops[stops.size - 1])
  claim first.spot < 0 and first.stride == 0 and not first.has_lunch
  claim any stop in stops { stop.spot >= stop.spots.size }
  claim last.spot < 0 and last.has_lunch
  claim every stop in stops {
    if 0 <= stop.spot < stop.spots.size { stop.spots[stop.spot] is not :water | :sunken }
  }

  ends_at_home(stops, creek.round_trip)
  prove every i in 0..stops.size {
    if stops[i].has_lunch {
      any j in 0..=i { stops[j].spot >= stops[j].spots.size }
    }
  }
}
