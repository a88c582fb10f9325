// What the builder says about a layout, and which stones it marks.
import ./creek { Creek }
import ./just_enough { are_just_enough, stones_needed }
import ./landing { Landing, Press }
import ./layout { Layout }
import ./reach { a_round_trip_crosses, bare_stones_lead_back, can_reach, furthest_spot }
import ./route { bounces_in, gets_home, is_doomed }

pub type Verdict =
  | par(Int)
  | out_of_reach(Int?)      // The furthest stone that can be reached, if any can.
  | no_way_back(List<Int>)  // There would be a round trip, with these mossy stones made bare.

pub fn Verdict.of(layout: Layout) -> Verdict {
  spec spots = layout.spots
  spec start = Landing.first(spots)
  claim (result is :par(_)) != is_doomed(start)
  claim (result is :out_of_reach(_)) == every spot: Int {
    if can_reach(spots, spot) { spot < spots.size }
  }

  // Par can be made, and can't be beaten.
  claim if result is :par(par) {
    (any route: List<Press> { gets_home(start, route) and bounces_in(start, route) == par })
      and every route: List<Press> {
        if gets_home(start, route) { par <= bounces_in(start, route) }
      }
  }

  claim if result is :out_of_reach(some(stone)) {
    0 <= stone < spots.size and can_reach(spots, stone)
  }

  claim if result is :out_of_reach(stone) {
    every spot: Int {
      if can_reach(spots, spot) { spot <= (stone else -1) }
    }
  }

  claim if result is :no_way_back(stones) {
    not stones.is_empty() and are_just_enough(start, :make_bare, stones)
  }

  if Creek.verified(layout.spots) is some(creek) {
    proof a_round_trip_crosses(spots, [], creek.round_trip)
    return :par(creek.par())
  }

  furthest = furthest_spot(layout.spots)
  if furthest < 0 { return :out_of_reach(none) }
  if furthest < layout.spots.size { return :out_of_reach(furthest) }

  // With every stone bare, the way out would do for the way back.
  spec bare = start.with_remedy(:make_bare, start.spots_with(:moss))
  proof bare_stones_lead_back(bare.spots, spots, furthest)
  :no_way_back(stones_needed(Landing.first(layout.spots), :make_bare))
}
