// Finding the way home from any landing, with the stones as they stand there.
import ./landing { Landing, Press, longest_stride }

// Whether making these presses, one at each landing, brings the lunchbox home.
pub spec fn gets_home(from: Landing, route: [Press]) -> Bool {
  decreases route.size

  if from.is_final() { return from.is_home() }
  route.size > 0 and gets_home(from.bounce(route[0]), route[1..])
}

// Whether it's too late: no presses at all would bring the lunchbox home.
pub spec fn is_doomed(from: Landing) -> Bool {
  every route: List<Press> { not gets_home(from, route) }
}

// Returns a route with as few bounces as any, or none if there's no way home.
pub fn shortest_route(from: Landing) -> List<Press>? {
  claim terminates
  claim if result is some(best) { gets_home(from, best) }
  claim every route: List<Press> {
    if gets_home(from, route) { result is some(best) and best.size <= route.size }
  }

  decreases (distance_left(from), 1)

  if from.is_home() { return [] }
  if from.is_splash() { return none }
  best = shorter(shorter(route_by(from, :square), route_by(from, :late)), route_by(from, :early))
  prove every route: List<Press> {
    if gets_home(from, route) { best is some(found) and found.size <= route.size }
  } by {
    resting_never_helps(from, route)
  }

  best
}

// Returns the shortest route that begins with this press. Bouncing on the spot is left out, since
// the search would never end, and `resting_never_helps` shows that no way home is lost by that.
fn route_by(from: Landing, press: Press) -> List<Press>? {
  proved require not from.is_final()
  claim if result is some(best) { gets_home(from, best) }
  claim every rest: List<Press> {
    if from.stride_after(press) > 0 and gets_home(from.bounce(press), rest) {
      result is some(best) and best.size <= rest.size + 1
    }
  }

  decreases (distance_left(from), 0)

  if from.stride_after(press) == 0 { return none }
  [press] + try shortest_route(from.bounce(press))
}

fn shorter(take a: List<Press>?, take b: List<Press>?) -> List<Press>? {
  first = a else return b
  second = b else return first
  if second.size < first.size { second } else { first }
}

spec fn distance_left(from: Landing) -> Int {
  reach = from.spots.size + longest_stride
  longest_stride + if from.has_lunch { from.spot } else { 2 * reach - from.spot }
}

// Returns the same route with any rest at its start left out.
spec fn without_rest(from: Landing, route: [Press]) -> [Press] {
  decreases route.size

  if route.size == 0 or from.stride_after(route[0]) > 0 { return route }
  later = without_rest(from.bounce(route[0]), route[1..])
  if from.stride == 1 and later.size > 0 { [Press.square] + later[1..] } else { later }
}

proof fn resting_never_helps(from: Landing, route: [Press]) {
  spec brisk = without_rest(from, route)
  claim if gets_home(from, route) and not from.is_final() {
    0 < brisk.size <= route.size and from.stride_after(brisk[0]) > 0 and gets_home(from, brisk)
  }

  decreases route.size

  if route.size > 0 { resting_never_helps(from.bounce(route[0]), route[1..]) }
}

// Whether these presses lead from each of these landings to the next.
pub spec fn is_path(stops: [Landing], route: [Press]) -> Bool {
  stops.size == route.size + 1
    and every i, press in route { stops[i + 1] == stops[i].bounce(press) }
}

pub proof fn ends_at_home(stops: [Landing], route: [Press]) {
  require is_path(stops, route)
  claim gets_home(stops[0], route) == stops[route.size].is_home()
  claim if gets_home(stops[0], route) {
    every stop in stops { not stop.is_splash() }
  }

  decreases route.size

  if route.size > 0 { ends_at_home(stops[1..], route[1..]) }
}

// Returns the landings that these presses lead to, beginning with `from` itself.
pub fn follow(from: Landing, route: [Press]) -> List<Landing> {
  claim result.size == route.size + 1 and result[0] == from
  claim every i, press in route { result[i + 1] == result[i].bounce(press) }

  var landings: List<Landing> = [from]
  for i, press in route { landings.push(landings[i].bounce(press)) }
  landings
}
