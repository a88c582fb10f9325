// The stars that a round trip earns, and the record of them that's kept between visits.
import json { Json }
import ./levels { LevelNumber, named_count }
import ./landing { Press }
import ./ride { Ride }
import ./route { bounces_in, gets_home }

pub type Star = dry | steady | direct
Star is Json

pub fn stars_of(ride: Ride) -> List<Star> {
  claim result.has(:dry) == (ride.splashes == 0)
  claim result.has(:steady) == every press in ride.trip.presses { press is not none }

  // A finished trip took the shortest way just when no round trip at all has fewer bounces.
  spec start = ride.trip.creek.start
  claim if ride.trip.now().is_home() {
    result.has(:direct) == every other: List<Press> {
      if gets_home(start, other) {
        bounces_in(start, ride.trip.route()) <= bounces_in(start, other)
      }
    }
  }

  Star.all.filter(star => match star {
    :dry => ride.splashes == 0
    :steady => ride.trip.wobble_count() == 0
    :direct => ride.trip.bounce_count() == ride.trip.creek.par()
  })
}

pub data Progress {
  // The numbered creek that was last played, and the code of any kept one that was opened since.
  level: LevelNumber = 1,
  built: Text? = none,

  // This has an entry for each numbered creek that has been finished, even with no stars.
  stars: Map<Int, List<Star>> = Map(),
}

Progress is Json

pub fn Progress.has_star(self, number: Int, star: Star) -> Bool {
  @stars.get(number) is some(stars) and stars.has(star)
}

// A creek's stars can be won on different trips, and a worse trip takes none away.
pub fn Progress.record(edit self, finished: LevelNumber, won: [Star]) {
  claim every number: Int {
    @stars.has(number) == (number == finished or (old @stars).has(number))
  }

  claim every number: Int, star: Star {
    @has_star(number, star)
      == ((old self).has_star(number, star) or (number == finished and won.has(star)))
  }

  @stars[finished] = Star.all.filter(star => won.has(star) or @has_star(finished, star))
}

// Every named creek is open from the start, and each wild one opens the next.
pub fn Progress.last_open_level(self) -> LevelNumber {
  claim result > named_count and not @stars.has(result)
  claim every number in named_count + 1..result { @stars.has(number) }

  var number = named_count + 1
  while @stars.has(number) { number += 1 }
  number
}
