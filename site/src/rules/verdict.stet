// What the builder says about a layout, and which stones it marks.
import ./creek { Creek }
import ./landing { Ground, Landing, Press }
import ./layout { Layout, widest }
import ./reach { a_round_trip_crosses, bare_stones_lead_back, can_reach, furthest_spot }
import ./route { bounces_in, gets_home, is_doomed, raising_never_hurts, shortest_route }

pub type Verdict =
  | par(Int)
  | out_of_reach(Int?)      // The furthest stone that can be reached, if any can.
  | no_way_back(List<Int>)  // There would be a round trip, with these mossy stones made bare.

pub fn Verdict.of(layout: Layout) -> Verdict {
  spec spots = layout.spots
  spec start = Landing.first(spots)
  claim (result is :par(_)) != is_doomed(start)
  claim (result is :out_of_reach(_)) == every spot: Int {
    if can_reach(spots, spot) { spot < spots.size }
  }

  // Par can be made, and can't be beaten.
  claim if result is :par(par) {
    (any route: List<Press> { gets_home(start, route) and bounces_in(start, route) == par })
      and every route: List<Press> {
        if gets_home(start, route) { par <= bounces_in(start, route) }
      }
  }

  claim if result is :out_of_reach(some(stone)) {
    0 <= stone < spots.size and can_reach(spots, stone)
  }

  claim if result is :out_of_reach(stone) {
    every spot: Int {
      if can_reach(spots, spot) { spot <= (stone else -1) }
    }
  }

  claim if result is :no_way_back(stones) {
    not stones.is_empty() and are_just_enough(spots, stones)
  }

  if Creek.verified(layout.spots) is some(creek) {
    proof a_round_trip_crosses(spots, [], creek.round_trip)
    return :par(creek.par())
  }

  furthest = furthest_spot(layout.spots)
  if furthest < 0 { return :out_of_reach(none) }
  if furthest < layout.spots.size { return :out_of_reach(furthest) }
  :no_way_back(stones_to_make_bare(layout.spots))
}

// Whether these stones are all mossy, and making them bare gives a round trip, with none to spare.
spec fn are_just_enough(spots: List<Ground>, stones: [Int]) -> Bool {
  not is_doomed(made_bare(spots, stones)) and every stone in stones {
    spots.get(stone) == some(:moss) and is_needed(spots, stones, stone)
  }
}

// Whether there's no round trip without this one of the stones, whichever of the others are bare.
spec fn is_needed(spots: List<Ground>, stones: [Int], stone: Int) -> Bool {
  every bare: List<Int> {
    if (every other in bare { stones.has(other) and other != stone }) {
      is_doomed(made_bare(spots, bare))
    }
  }
}

// The start of the same creek, with the moss taken off these stones.
fn made_bare(spots: List<Ground>, stones: [Int]) -> Landing {
  claim result == Landing.first(result.spots) and result.spots.size == spots.size
  claim every spot, ground in spots {
    result.spots[spot] == if ground == :moss and stones.has(spot) { :stone } else { ground }
  }

  var bared = copy spots
  for spot, ground in spots {
    if ground == :moss and stones.has(spot) { bared[spot] = :stone }
  }

  Landing.first(bared)
}

// Starts with every stone bare, so that the way out would do for the way back, and gives each its
// moss again if a round trip can do with that.
fn stones_to_make_bare(spots: List<Ground>) -> List<Int> {
  proved require spots.size <= widest
  proved require any far: Int { far >= spots.size and can_reach(spots, far) }
  claim are_just_enough(spots, result)

  var mossy = List<Int>()
  for spot, ground in spots {
    invariant every stone: Int {
      mossy.has(stone) == (stone < spot and spots.get(stone) == some(:moss))
    }

    if ground == :moss { mossy.push(spot) }
  }

  prove every far: Int {
    if far >= spots.size and can_reach(spots, far) { not is_doomed(made_bare(spots, mossy)) }
  } by {
    bare_stones_lead_back(made_bare(spots, mossy).spots, spots, far)
  }

  var needed = copy mossy
  for done, stone in mossy {
    invariant not is_doomed(made_bare(spots, needed))
    invariant every kept in needed { mossy.has(kept) }
    invariant every kept in mossy[..done] {
      if needed.has(kept) { is_needed(spots, needed, kept) }
    }

    others = needed.filter(other => other != stone)
    if shortest_route(made_bare(spots, others)) is not none {
      needed = others
    } else {
      proof cannot_do_without(spots, needed, stone, others)
    }
  }

  needed
}

// If all the other stones made bare give no round trip, then nor do any fewer of them.
proof fn cannot_do_without(spots: List<Ground>, stones: [Int], stone: Int, others: [Int]) {
  require is_doomed(made_bare(spots, others))
  require every other in stones { other == stone or others.has(other) }
  claim is_needed(spots, stones, stone)

  prove every bare: List<Int>, route: List<Press> {
    if (every other in bare { others.has(other) }) { not gets_home(made_bare(spots, bare), route) }
  } by {
    if gets_home(made_bare(spots, bare), route) {
      raising_never_hurts(made_bare(spots, others), made_bare(spots, bare), route)
    }
  }
}
