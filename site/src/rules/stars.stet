// The stars that a round trip earns, and how they add up on a creek.
import json { Json }
import ./landing { Press }
import ./ride { Ride }
import ./route { bounces_in, gets_home }

pub type Star = dry | steady | direct
Star is Json

pub fn stars_of(ride: Ride) -> List<Star> {
  claim result.has(:dry) == (ride.splashes == 0)
  claim result.has(:steady) == every press in ride.trip.presses { press is not none }

  // A finished trip took the shortest way just when no round trip at all has fewer bounces.
  spec start = ride.trip.creek.start
  claim if ride.trip.now().is_home() {
    result.has(:direct) == every other: List<Press> {
      if gets_home(start, other) {
        bounces_in(start, ride.trip.route()) <= bounces_in(start, other)
      }
    }
  }

  Star.all.filter(star => match star {
    :dry => ride.splashes == 0
    :steady => ride.trip.wobble_count() == 0
    :direct => ride.trip.bounce_count() == ride.trip.creek.par()
  })
}

// A creek that has never been finished has none in place of a list.
pub spec fn has_star(stars: List<Star>?, star: Star) -> Bool {
  stars is some(won) and won.has(star)
}

// A creek's stars can be won on different trips, and a worse trip takes none away.
pub fn add_stars(earlier: read List<Star>?, won: [Star]) -> List<Star> {
  claim every star: Star {
    result.has(star) == (has_star(earlier, star) or won.has(star))
  }

  Star.all.filter(star => won.has(star) or earlier?.has(star) == true)
}
