// What a replay has to say about a splash: where the trip was lost, why, and what would have saved
// it.
import ./landing { Landing, Press }
import ./route {
  follow, gets_home, is_doomed, is_way_home, makes_a_way_home, raising_never_hurts, shortest_route,
}
import ./trip { Trip }

pub type Cause =
  | open_water            // The next bounce came down where there had never been a stone.
  | sunken_stone          // The next bounce came down on a stone that had sunk.
  | stopped               // The child came to rest where there was no way home from a standstill.
  | lost_moss(List<Int>)  // There would still have been a way home, with these stones standing.
  | scarce_moss           // With them all standing, any way home needed a mossy stone twice.
  | dead_end              // The stones were the wrong distances apart for any stride within reach.

spec fn Cause.is_true_of(self, doomed: Landing) -> Bool {
  is_in_creek = 0 <= doomed.spot < doomed.spots.size
  is_moving = not doomed.is_splash() and doomed.stride > 0
  match self {
    :open_water => is_in_creek and doomed.spots[doomed.spot] == :water
    :sunken_stone => is_in_creek and doomed.spots[doomed.spot] == :sunken
    :stopped => not doomed.is_splash() and doomed.stride == 0
    :lost_moss(stones) => is_moving and are_just_enough(doomed, stones)
    :scarce_moss => is_moving
      and is_doomed(doomed.with_stones_raised(doomed.sunken_spots()))
      and not is_doomed(doomed.without_moss())
    :dead_end => is_moving and is_doomed(doomed.without_moss())
  }
}

// Whether these stones have all sunk, and raising them gives a way home, with none of them to
// spare.
spec fn are_just_enough(doomed: Landing, stones: [Int]) -> Bool {
  not is_doomed(doomed.with_stones_raised(stones)) and every stone in stones {
    doomed.ground_at(stone) == :sunken and is_needed(doomed, stones, stone)
  }
}

// Whether there's no way home without this one of the stones, whichever of the others are raised.
spec fn is_needed(doomed: Landing, stones: [Int], stone: Int) -> Bool {
  every raised: List<Int> {
    if (every other in raised { stones.has(other) and other != stone }) {
      is_doomed(doomed.with_stones_raised(raised))
    }
  }
}

pub data Review {
  index: Int,

  // This is none if the player missed the press.
  mistake: Press?,
  saving_presses: List<Press>,
  cause: Cause,
  way_home: List<Landing>,
}

// Returns none unless the trip has ended in the water.
pub fn Review.of(trip: Trip) -> Review? {
  claim (result is not none) == trip.now().is_splash()
  claim if result is some(review) {
    review.index == trip.last_chance().index and review.mistake == trip.presses[review.index]
  }

  claim if result is some(review) {
    every press: Press {
      review.saving_presses.has(press) != is_doomed(trip.landings[review.index].bounce(press))
    }
  }

  claim if result is some(review) {
    review.way_home == follow(trip.landings[review.index], trip.last_chance().way_home)
  }

  // The ghost and the guide set off from that landing by a saving press, and get home.
  claim if result is some(review) {
    is_way_home(review.way_home)
      and review.way_home[0] == trip.landings[review.index]
      and any press in review.saving_presses {
        review.way_home[1] == review.way_home[0].bounce(press)
      }
  }

  // The replay never blames a press that would have worked, and always has a better one to offer.
  claim if result is some(review) {
    not review.saving_presses.has(review.mistake else :square)
      and not review.saving_presses.is_empty()
  }

  // The reason that it gives is true of the landing that the mistake led to.
  claim if result is some(review) { review.cause.is_true_of(trip.landings[review.index + 1]) }

  // The player is never blamed for sinking stones when none had sunk.
  claim if result is some(review) and review.cause is :sunken_stone | :lost_moss(_) {
    trip.landings[review.index + 1].spots.has(:sunken)
  }

  claim if result is some(review) and review.cause is :lost_moss(stones) { not stones.is_empty() }

  // The work is limited by the creek's width, however long the player took. Finding which moss to
  // blame takes one more search for each stone.
  spec blames_moss = result is some(review) and review.cause is :lost_moss(_)
  claim terminates
  claim never panics except ["deep recursion"]
  claim shortest_route.calls.size
    <= 4 * (trip.creek.width() + 13) + if blames_moss { trip.creek.width() } else { 0 }
  claim before shortest_route(from) { from.spots.size == trip.creek.width() }

  if not trip.now().is_splash() { return none }
  chance = trip.last_chance()
  landing = trip.landings[chance.index]
  way_home = follow(landing, chance.way_home)
  proof makes_a_way_home(way_home, chance.way_home)
  Review {
    index: chance.index,
    mistake: trip.presses[chance.index],
    saving_presses: Press.all.filter(press => can_get_home(landing.bounce(press))),
    cause: cause_of(trip.landings[chance.index + 1]),
    way_home,
  }
}

fn can_get_home(from: Landing) -> Bool {
  claim result != is_doomed(from)

  shortest_route(from) is not none
}

fn cause_of(doomed: Landing) -> Cause {
  match doomed.ground_at(doomed.spot) {
    :water => :open_water
    :sunken => :sunken_stone
    _ if doomed.stride == 0 => :stopped
    _ if can_get_home(doomed.with_stones_raised(doomed.sunken_spots())) =>
      :lost_moss(stones_needed(doomed))
    _ if can_get_home(doomed.without_moss()) => :scarce_moss
    else => :dead_end
  }
}

// Starts with every sunken stone raised, and lets each sink again if a way home can do without it.
// Going from the near bank tends to keep the stones that are close to the child.
fn stones_needed(doomed: Landing) -> List<Int> {
  proved require not is_doomed(doomed.with_stones_raised(doomed.sunken_spots()))
  claim are_just_enough(doomed, result)
  claim shortest_route.calls.size <= doomed.spots.size
  claim before shortest_route(from) { from.spots.size == doomed.spots.size }

  sunken = doomed.sunken_spots()
  var needed = copy sunken
  for done, stone in sunken {
    invariant shortest_route.calls.size <= done
    invariant not is_doomed(doomed.with_stones_raised(needed))
    invariant every kept in needed { sunken.has(kept) }
    invariant every kept in sunken[..done] {
      if needed.has(kept) { is_needed(doomed, needed, kept) }
    }

    others = needed.filter(other => other != stone)
    if can_get_home(doomed.with_stones_raised(others)) {
      needed = others
    } else {
      proof cannot_do_without(doomed, needed, stone, others)
    }
  }

  needed
}

// If all the other stones together give no way home, then nor do any fewer of them.
proof fn cannot_do_without(doomed: Landing, stones: [Int], stone: Int, others: [Int]) {
  require is_doomed(doomed.with_stones_raised(others))
  require every other in stones { other == stone or others.has(other) }
  claim is_needed(doomed, stones, stone)

  prove every raised: List<Int>, route: List<Press> {
    if (every other in raised { others.has(other) }) {
      not gets_home(doomed.with_stones_raised(raised), route)
    }
  } by {
    if gets_home(doomed.with_stones_raised(raised), route) {
      raising_never_hurts(
        doomed.with_stones_raised(others),
        doomed.with_stones_raised(raised),
        route,
      )
    }
  }
}
