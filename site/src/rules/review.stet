// What a replay has to say about a splash: where the trip was lost, why, and what would have saved
// it.
import ./just_enough { are_just_enough, stones_needed }
import ./landing { Landing, Press }
import ./route { follow, is_doomed, is_way_home, makes_a_way_home, shortest_route }
import ./trip { Trip }

pub type Cause =
  | open_water            // The next bounce came down where there had never been a stone.
  | sunken_stone          // The next bounce came down on a stone that had sunk.
  | stopped               // The child came to rest where there was no way home from a standstill.
  | lost_moss(List<Int>)  // There would still have been a way home, with these stones standing.
  | scarce_moss           // With them all standing, any way home needed a mossy stone twice.
  | dead_end              // The stones were the wrong distances apart for any stride within reach.

spec fn Cause.is_true_of(self, doomed: Landing) -> Bool {
  is_in_creek = 0 <= doomed.spot < doomed.spots.size
  is_moving = not doomed.is_splash() and doomed.stride > 0
  match self {
    :open_water => is_in_creek and doomed.spots[doomed.spot] == :water
    :sunken_stone => is_in_creek and doomed.spots[doomed.spot] == :sunken
    :stopped => not doomed.is_splash() and doomed.stride == 0
    :lost_moss(stones) => is_moving and are_just_enough(doomed, :raise, stones)
    :scarce_moss => is_moving
      and is_doomed(doomed.with_remedy(:raise, doomed.spots_with(:sunken)))
      and not is_doomed(doomed.without_moss())
    :dead_end => is_moving and is_doomed(doomed.without_moss())
  }
}

pub data Review {
  index: Int,

  // This is none if the player missed the press.
  mistake: Press?,
  saving_presses: List<Press>,
  cause: Cause,
  way_home: List<Landing>,
}

// Returns none unless the trip has ended in the water.
pub fn Review.of(trip: Trip) -> Review? {
  claim (result is not none) == trip.now().is_splash()
  claim if result is some(review) {
    review.index == trip.last_chance().index and review.mistake == trip.presses[review.index]
  }

  claim if result is some(review) {
    every press: Press {
      review.saving_presses.has(press) != is_doomed(trip.landings[review.index].bounce(press))
    }
  }

  claim if result is some(review) {
    review.way_home == follow(trip.landings[review.index], trip.last_chance().way_home)
  }

  // The ghost and the guide set off from that landing by a saving press, and get home.
  claim if result is some(review) {
    is_way_home(review.way_home)
      and review.way_home[0] == trip.landings[review.index]
      and any press in review.saving_presses {
        review.way_home[1] == review.way_home[0].bounce(press)
      }
  }

  // The replay never blames a press that would have worked, and always has a better one to offer.
  claim if result is some(review) {
    not review.saving_presses.has(review.mistake else :square)
      and not review.saving_presses.is_empty()
  }

  // The reason that it gives is true of the landing that the mistake led to.
  claim if result is some(review) { review.cause.is_true_of(trip.landings[review.index + 1]) }

  // The player is never blamed for sinking stones when none had sunk.
  claim if result is some(review) and review.cause is :sunken_stone | :lost_moss(_) {
    trip.landings[review.index + 1].spots.has(:sunken)
  }

  claim if result is some(review) and review.cause is :lost_moss(stones) { not stones.is_empty() }

  // The work is limited by the creek's width, however long the player took. Finding which moss to
  // blame takes one more search for each stone.
  spec blames_moss = result is some(review) and review.cause is :lost_moss(_)
  claim terminates
  claim never panics except ["deep recursion"]
  claim shortest_route.calls.size
    <= 4 * (trip.creek.width() + 13) + if blames_moss { trip.creek.width() } else { 0 }
  claim before shortest_route(from) { from.spots.size == trip.creek.width() }

  if not trip.now().is_splash() { return none }
  chance = trip.last_chance()
  landing = trip.landings[chance.index]
  way_home = follow(landing, chance.way_home)
  proof makes_a_way_home(way_home, chance.way_home)
  Review {
    index: chance.index,
    mistake: trip.presses[chance.index],
    saving_presses: Press.all.filter(press => can_get_home(landing.bounce(press))),
    cause: cause_of(trip.landings[chance.index + 1]),
    way_home,
  }
}

fn can_get_home(from: Landing) -> Bool {
  claim result != is_doomed(from)

  shortest_route(from) is not none
}

fn cause_of(doomed: Landing) -> Cause {
  match doomed.ground_at(doomed.spot) {
    :water => :open_water
    :sunken => :sunken_stone
    _ if doomed.stride == 0 => :stopped
    _ if can_get_home(doomed.with_remedy(:raise, doomed.spots_with(:sunken))) =>
      :lost_moss(stones_needed(doomed, :raise))
    _ if can_get_home(doomed.without_moss()) => :scarce_moss
    else => :dead_end
  }
}
