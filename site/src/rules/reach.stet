// How far the child can get on the way out. Whatever sinks is behind the child, so moss is as good
// as a bare stone here.
import ./landing { Ground, Landing, Press, longest_stride, start_spot }

// The landing that these presses lead to, from the start.
pub spec fn landing_after(spots: List<Ground>, route: [Press]) -> Landing {
  decreases route.size

  if route.size == 0 { return Landing.first(spots) }
  landing_after(spots, route[..route.size - 1]).bounce(route[route.size - 1])
}

// Whether some presses bring the child down on this spot, dry.
pub spec fn can_reach(spots: List<Ground>, spot: Int) -> Bool {
  any route: List<Press> {
    landing_after(spots, route).spot == spot and not landing_after(spots, route).is_splash()
  }
}

// Returns the furthest spot that any presses can reach, which may be on either bank.
pub fn furthest_spot(spots: List<Ground>) -> Int {
  claim can_reach(spots, result)
  claim every spot: Int {
    if can_reach(spots, spot) { spot <= result }
  }

  start = Landing.first(spots)
  var reached = Set<(Int, Int)>(), furthest = start_spot
  reached.add((start_spot, 0))
  for spot in start_spot + 1..spots.size + longest_stride {
    for stride in 1..=longest_stride {
      from = spot - stride
      has_run_up = reached.has((from, stride - 1))
        or reached.has((from, stride))
        or reached.has((from, stride + 1))
      if has_run_up and from < spots.size and start.ground_at(spot).can_bear_weight {
        reached.add((spot, stride))
        furthest = spot
      }
    }
  }

  furthest
}
