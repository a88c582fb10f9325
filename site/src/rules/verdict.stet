// What the builder says about a layout, and which stones it marks.
import ./creek { Creek }
import ./landing { Ground, Landing, Press }
import ./reach { can_reach, furthest_spot }
import ./route { bounces_in, gets_home, is_doomed, shortest_route }

pub type Verdict =
  | par(Int)
  | out_of_reach(Int?)      // The furthest stone that can be reached, if any can.
  | no_way_back(List<Int>)  // There would be a round trip, with these mossy stones made bare.

pub fn Verdict.of(spots: List<Ground>) -> Verdict {
  spec start = Landing.first(spots)
  claim (result is :par(_)) != is_doomed(start)
  claim (result is :out_of_reach(_)) == every spot: Int {
    if can_reach(spots, spot) { spot < spots.size }
  }

  // Par can be made, and can't be beaten.
  claim if result is :par(par) {
    (any route: List<Press> { gets_home(start, route) and bounces_in(start, route) == par })
      and every route: List<Press> {
        if gets_home(start, route) { par <= bounces_in(start, route) }
      }
  }

  claim if result is :out_of_reach(some(stone)) {
    0 <= stone < spots.size and can_reach(spots, stone)
  }

  claim if result is :out_of_reach(stone) {
    every spot: Int {
      if can_reach(spots, spot) { spot <= (stone else -1) }
    }
  }

  claim if result is :no_way_back(stones) {
    not stones.is_empty() and are_just_enough(spots, stones)
  }

  if Creek.verified(spots) is some(creek) { return :par(creek.par()) }
  furthest = furthest_spot(spots)
  if furthest < 0 { return :out_of_reach(none) }
  if furthest < spots.size { return :out_of_reach(furthest) }
  :no_way_back(stones_to_make_bare(spots))
}

// Whether these stones are all mossy, and making them bare gives a round trip, with none to spare.
spec fn are_just_enough(spots: List<Ground>, stones: [Int]) -> Bool {
  not is_doomed(made_bare(spots, stones)) and every stone in stones {
    spots.get(stone) == some(:moss) and is_needed(spots, stones, stone)
  }
}

// Whether there's no round trip without this one of the stones, whichever of the others are bare.
spec fn is_needed(spots: List<Ground>, stones: [Int], stone: Int) -> Bool {
  every bare: List<Int> {
    if (every other in bare { stones.has(other) and other != stone }) {
      is_doomed(made_bare(spots, bare))
    }
  }
}

// The start of the same creek, with the moss taken off these stones.
fn made_bare(spots: List<Ground>, stones: [Int]) -> Landing {
  claim result == Landing.first(result.spots) and result.spots.size == spots.size
  claim every spot, ground in spots {
    result.spots[spot] == if ground == :moss and stones.has(spot) { :stone } else { ground }
  }

  var bared = copy spots
  for spot, ground in spots {
    if ground == :moss and stones.has(spot) { bared[spot] = :stone }
  }

  Landing.first(bared)
}

// Starts with every stone bare, so that the way out would do for the way back, and gives each its
// moss again if a round trip can do with that.
fn stones_to_make_bare(spots: List<Ground>) -> List<Int> {
  var mossy = List<Int>()
  for spot, ground in spots {
    if ground == :moss { mossy.push(spot) }
  }

  var needed = copy mossy
  for stone in mossy {
    others = needed.filter(other => other != stone)
    if shortest_route(made_bare(spots, others)) is not none { needed = others }
  }

  needed
}
