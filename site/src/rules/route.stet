// Finding the way home from any landing, with the stones as they stand there.
import ./landing { Landing, Press }
import ./leg { Stop, leads_to }
import ./search { is_homecoming, search_from }

// Whether making these presses, one at each landing, brings the lunchbox home.
pub spec fn gets_home(from: Landing, route: [Press]) -> Bool {
  decreases route.size

  if from.is_final() { return from.is_home() }
  route.size > 0 and gets_home(from.bounce(route[0]), route[1..])
}

// Whether it's too late: no presses at all would bring the lunchbox home.
pub spec fn is_doomed(from: Landing) -> Bool {
  every route: List<Press> { not gets_home(from, route) }
}

// How many of these presses move the child. A rest on the spot is free.
pub spec fn bounces_in(from: Landing, route: [Press]) -> Int {
  claim 0 <= result <= route.size
  decreases route.size

  if from.is_final() or route.size == 0 { return 0 }
  next = from.bounce(route[0])
  bounces_in(next, route[1..]) + if next.spot == from.spot { 0 } else { 1 }
}

// Returns a route with as few bounces as any, or none if there's no way home.
pub fn shortest_route(from: Landing) -> List<Press>? {
  claim terminates
  claim never panics except ["deep recursion"]
  claim if result is some(best) { gets_home(from, best) and best.size <= from.distance_left() }
  claim every route: List<Press> {
    if gets_home(from, route) { result is some(best) and best.size <= route.size }
  }

  // It has no rests, and resting along the way never saves a bounce.
  claim if result is some(best) { bounces_in(from, best) == best.size }
  claim every route: List<Press> {
    if gets_home(from, route) {
      result is some(best) and best.size <= bounces_in(from, route)
    }
  }

  // However the stones lie, the number of legs that are looked at grows only in step with the
  // creek's width.
  claim if succeeds { search.leg_of.calls.size <= 2_100 * (from.spots.size + 12) }

  if from.is_home() { return [] }
  best = search_from(from)
  prove every found: List<Press>, to: Stop {
    if leads_to(from, found, to) and to.spot < 0 {
      gets_home(from, found) and bounces_in(from, found) == found.size
    }
  } by {
    leading_home(from, found, to)
  }

  prove every route: List<Press> {
    if gets_home(from, route) {
      best is some(found) and found.size <= bounces_in(from, route)
    }
  } by {
    resting_never_helps(from, route)
  }

  best
}

proof fn leading_home(from: Landing, route: [Press], to: Stop) {
  require leads_to(from, route, to) and to.spot < 0
  claim gets_home(from, route) and bounces_in(from, route) == route.size
  decreases route.size

  if route.size > 0 { leading_home(from.bounce(route[0]), route[1..], to) }
}

// Returns the same route with its rests left out. Where it slowed from 1 to a stop and set off
// again, it keeps its stride instead.
spec fn without_rests(from: Landing, route: [Press]) -> [Press] {
  claim result.size == bounces_in(from, route)
  decreases route.size

  if from.is_final() or route.size == 0 { return [] }
  later = without_rests(from.bounce(route[0]), route[1..])
  if from.stride_after(route[0]) > 0 { return [route[0]] + later }
  if from.stride == 1 and later.size > 0 { [Press.square] + later[1..] } else { later }
}

spec fn end_of(from: Landing, route: [Press]) -> Stop {
  decreases route.size

  if from.is_final() or route.size == 0 { return Stop.at(from) }
  end_of(from.bounce(route[0]), route[1..])
}

proof fn resting_never_helps(from: Landing, route: [Press]) {
  require gets_home(from, route)
  claim leads_to(from, without_rests(from, route), end_of(from, route))
  claim from.is_home() or is_homecoming(end_of(from, route))
  decreases route.size

  if not from.is_final() { resting_never_helps(from.bounce(route[0]), route[1..]) }
}

// Whether two landings are the same, except that stones which have sunk in one may stand in the
// other, and stones which are mossy or sunken in one may be bare in the other.
pub spec fn has_more_standing(more: Landing, fewer: Landing) -> Bool {
  more.spot == fewer.spot
    and more.stride == fewer.stride
    and more.has_lunch == fewer.has_lunch
    and more.spots.size == fewer.spots.size
    and every spot, ground in fewer.spots {
      more.spots[spot] == ground
        or (ground is :moss | :sunken and more.spots[spot] is :moss | :stone)
    }
}

pub proof fn raising_never_hurts(more: Landing, fewer: Landing, route: [Press]) {
  require has_more_standing(more, fewer) and gets_home(fewer, route)
  claim gets_home(more, route)
  decreases route.size

  if not fewer.is_final() {
    raising_never_hurts(more.bounce(route[0]), fewer.bounce(route[0]), route[1..])
  }
}

// Whether these presses lead from each of these landings to the next.
pub spec fn is_path(stops: [Landing], route: [Press]) -> Bool {
  stops.size == route.size + 1
    and every i, press in route { stops[i + 1] == stops[i].bounce(press) }
}

pub proof fn ends_at_home(stops: [Landing], route: [Press]) {
  require is_path(stops, route)
  claim gets_home(stops[0], route) == stops[route.size].is_home()
  claim if gets_home(stops[0], route) {
    every stop in stops { not stop.is_splash() }
  }

  decreases route.size

  if route.size > 0 { ends_at_home(stops[1..], route[1..]) }
}

pub proof fn counts_the_strides(stops: [Landing], route: [Press]) {
  require is_path(stops, route) and every i in 0..route.size { not stops[i].is_final() }
  claim bounces_in(stops[0], route) == stops[1..].count(stop => stop.stride > 0)
  decreases route.size

  if route.size > 0 { counts_the_strides(stops[1..], route[1..]) }
}

// Whether each of these landings is one bounce on from the one before, and the last is home.
pub spec fn is_way_home(stops: [Landing]) -> Bool {
  stops.size > 0 and stops[stops.size - 1].is_home() and every i in 1..stops.size {
    not stops[i - 1].is_final()
      and stops[i].stride > 0
      and any press: Press { stops[i] == stops[i - 1].bounce(press) }
  }
}

pub proof fn makes_a_way_home(stops: [Landing], route: [Press]) {
  require is_path(stops, route) and gets_home(stops[0], route)
  require bounces_in(stops[0], route) == route.size
  claim is_way_home(stops)
  decreases route.size

  if route.size > 0 { makes_a_way_home(stops[1..], route[1..]) }
}

// Whether a child who takes these strides gets home with the last, whichever presses they use.
pub spec fn strides_get_home(from: Landing, strides: [Int]) -> Bool {
  decreases strides.size

  if strides.size == 0 { return from.is_home() }
  not from.is_final()
    and (any press: Press { from.stride_after(press) == strides[0] })
    and every press: Press {
      if from.stride_after(press) == strides[0] {
        strides_get_home(from.bounce(press), strides[1..])
      }
    }
}

pub proof fn strides_of_a_way_home(stops: [Landing], at: Int) {
  require is_way_home(stops) and 0 <= at < stops.size
  claim strides_get_home(stops[at], stops[at + 1..].map(stop => Int(stop.stride)))
  claim every later in at + 1..stops.size {
    stops[later].distance_left() < stops[at].distance_left()
  }

  decreases stops.size - at

  if at + 1 < stops.size { strides_of_a_way_home(stops, at + 1) }
}

// Returns the landings that these presses lead to, beginning with `from` itself.
pub fn follow(from: Landing, route: [Press]) -> List<Landing> {
  claim result.size == route.size + 1 and result[0] == from
  claim every i, press in route { result[i + 1] == result[i].bounce(press) }
  claim every landing in result { landing.spots.size == from.spots.size }

  var landings: List<Landing> = [from]
  for i, press in route { landings.push(landings[i].bounce(press)) }
  landings
}
