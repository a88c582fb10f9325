// How far the child can get on the way out. Whatever sinks is behind the child, so moss is as good
// as a bare stone here.
import ./landing { Ground, Landing, Press, longest_stride, start_spot }
import ./layout { widest }
import ./route { gets_home, is_doomed }

// The landing that these presses lead to, from the start.
pub spec fn landing_after(spots: List<Ground>, route: [Press]) -> Landing {
  decreases route.size

  if route.size == 0 { return Landing.first(spots) }
  landing_after(spots, route[..route.size - 1]).bounce(route[route.size - 1])
}

// Whether some presses bring the child down on this spot, dry.
pub spec fn can_reach(spots: List<Ground>, spot: Int) -> Bool {
  any route: List<Press> {
    landing_after(spots, route).spot == spot and not landing_after(spots, route).is_splash()
  }
}

// Returns the furthest spot that any presses can reach, which may be on either bank.
pub fn furthest_spot(spots: List<Ground>) -> Int {
  proved require spots.size <= widest
  claim can_reach(spots, result)
  claim every spot: Int {
    if can_reach(spots, spot) { spot <= result }
  }

  var arrivals = Set<(Int, Int)>(), furthest = start_spot
  arrivals.add((start_spot, 0))
  for spot in start_spot + 1..spots.size + longest_stride {
    invariant every at: Int, step: Int {
      arrivals.has((at, step)) == (at < spot and can_arrive(spots, at, step))
    }

    invariant every at: Int, step: Int {
      if arrivals.has((at, step)) { at <= furthest }
    }

    invariant furthest < spot and any step: Int { can_arrive(spots, furthest, step) }

    for stride in 1..longest_stride + 1 {
      invariant every at: Int, step: Int {
        arrivals.has((at, step))
          == ((at < spot or (at == spot and step < stride)) and can_arrive(spots, at, step))
      }

      invariant every at: Int, step: Int {
        if arrivals.has((at, step)) { at <= furthest }
      }

      invariant furthest <= spot and any step: Int { can_arrive(spots, furthest, step) }

      from = spot - stride
      has_run_up = arrivals.has((from, stride - 1))
        or arrivals.has((from, stride))
        or arrivals.has((from, stride + 1))
      if has_run_up and from < spots.size and is_dry(spots, spot) {
        arrivals.add((spot, stride))
        furthest = spot
      }
    }
  }

  prove every step: Int {
    if can_arrive(spots, furthest, step) { can_reach(spots, furthest) }
  } by {
    arrives(spots, furthest, step)
  }

  prove every route: List<Press> {
    if not landing_after(spots, route).is_splash() { landing_after(spots, route).spot <= furthest }
  } by {
    goes_no_further(spots, route, furthest)
  }

  furthest
}

fn is_dry(spots: [Ground], spot: Int) -> Bool {
  not (0 <= spot < spots.size) or spots[spot].can_bear_weight
}

// The rest of this file is for the proofs: first that the furthest spot is right, and then that it
// takes moss to spoil the way back.

// Whether the way out can come down dry on this spot, by this stride, without a rest.
spec fn can_arrive(spots: [Ground], spot: Int, stride: Int) -> Bool {
  claim if result {
    start_spot <= spot < spots.size + longest_stride and 0 <= stride <= longest_stride
  }

  decreases max(spot - start_spot, 0)

  if stride == 0 { return spot == start_spot }
  from = spot - stride
  1 <= stride <= longest_stride
    and start_spot <= from < spots.size
    and is_dry(spots, spot)
    and (can_arrive(spots, from, stride - 1)
      or can_arrive(spots, from, stride)
      or can_arrive(spots, from, stride + 1))
}

// The press that such a bounce can begin with.
spec fn press_before(spots: [Ground], spot: Int, stride: Int) -> Press {
  from = spot - stride
  if can_arrive(spots, from, stride) {
    :square
  } else if can_arrive(spots, from, stride - 1) {
    :late
  } else {
    :early
  }
}

spec fn way_out(spots: [Ground], spot: Int, stride: Int) -> [Press] {
  claim result.size <= max(spot - start_spot, 0)
  decreases max(spot - start_spot, 0)

  if stride <= 0 or spot <= start_spot { return [] }
  press = press_before(spots, spot, stride)
  way_out(spots, spot - stride, stride - press.change) + [press]
}

proof fn arrives(spots: List<Ground>, spot: Int, stride: Int) {
  require spots.size <= widest and can_arrive(spots, spot, stride)

  spec end = landing_after(spots, way_out(spots, spot, stride))
  claim end.spot == spot and end.stride == stride and end.has_lunch == (spot >= spots.size)
  claim end.spots.size == spots.size and not end.is_splash() and can_reach(spots, spot)
  claim every i, ground in spots {
    if i >= spot or ground != :moss { end.spots[i] == ground }
  }

  decreases spot - start_spot

  if stride > 0 {
    press = press_before(spots, spot, stride)
    arrives(spots, spot - stride, stride - press.change)
  }
}

// A rest adds nothing: the child stopped from a stride of 1, and sets off with a stride of 1.
proof fn goes_no_further(spots: List<Ground>, route: [Press], furthest: Int) {
  require every at: Int, step: Int {
    if can_arrive(spots, at, step) { at <= furthest }
  }

  spec end = landing_after(spots, route)
  claim end.spots.size == spots.size
  claim every i, ground in spots {
    if end.spots[i].can_bear_weight { ground.can_bear_weight }
  }

  claim if not end.is_splash() { end.spot <= furthest }
  claim if not end.is_splash() and not end.has_lunch {
    can_arrive(spots, end.spot, end.stride) or (end.stride == 0 and can_arrive(spots, end.spot, 1))
  }

  decreases route.size

  prove can_arrive(spots, start_spot, 0)
  if route.size > 0 {
    goes_no_further(spots, route[..route.size - 1], furthest)
    before = landing_after(spots, route[..route.size - 1])
    after = landing_after(spots, route)
    if not before.is_final()
        and not before.has_lunch
        and not after.is_splash()
        and after.stride > 0 {
      prove can_arrive(spots, after.spot, after.stride)
    }
  }
}

pub proof fn a_round_trip_crosses(spots: List<Ground>, done: [Press], rest: [Press]) {
  require spots.size <= widest and done.size + rest.size <= Size.max_items()
  require gets_home(landing_after(spots, done), rest) and not landing_after(spots, done).has_lunch
  require landing_after(spots, done).spots.size == spots.size
  claim any spot: Int { spot >= spots.size and can_reach(spots, spot) }
  decreases rest.size

  next = landing_after(spots, done + [rest[0]])
  if next.has_lunch {
    prove next.spot >= spots.size and can_reach(spots, next.spot)
  } else {
    a_round_trip_crosses(spots, done + [rest[0]], rest[1..])
  }
}

// Whether these are the same stones, with no moss on any.
pub spec fn is_bare_copy(bare: [Ground], spots: [Ground]) -> Bool {
  bare.size == spots.size and every i, ground in spots {
    bare[i] == if ground == :moss { :stone } else { ground }
  }
}

// With no moss, whoever can cross can come back.
pub proof fn bare_stones_lead_back(bare: List<Ground>, spots: List<Ground>, far: Int) {
  require spots.size <= widest and bare.size <= widest
  require is_bare_copy(bare, spots) and far >= spots.size and can_reach(spots, far)
  claim not is_doomed(Landing.first(bare))

  prove every route: List<Press> {
    if landing_after(spots, route).spot == far and not landing_after(spots, route).is_splash() {
      any at: Int, step: Int { at >= spots.size and can_arrive(spots, at, step) }
    }
  } by {
    if (every at: Int, step: Int {
      if can_arrive(spots, at, step) { at <= spots.size - 1 }
    }) {
      goes_no_further(spots, route, spots.size - 1)
    }
  }

  prove every at: Int, step: Int {
    if at >= spots.size and can_arrive(spots, at, step) { not is_doomed(Landing.first(bare)) }
  } by {
    moss_stops_nobody(bare, spots, at, step)
    arrives(bare, at, step)
    retraces(landing_after(bare, way_out(bare, at, step)), bare, step)
    (out, back) = (way_out(bare, at, step), way_back(bare, at, step, step))
    joins_up(bare, out, back)
  }
}

proof fn moss_stops_nobody(bare: [Ground], spots: [Ground], spot: Int, stride: Int) {
  require is_bare_copy(bare, spots) and can_arrive(spots, spot, stride)
  claim can_arrive(bare, spot, stride)
  decreases spot - start_spot

  if stride > 0 {
    moss_stops_nobody(bare, spots, spot - stride, stride - press_before(spots, spot, stride).change)
  }
}

// The child goes home by the strides of the way out, in reverse. `held` is the stride so far.
spec fn way_back(spots: [Ground], spot: Int, stride: Int, held: Int) -> [Press] {
  claim result.size <= max(spot + 1, 0)
  decreases max(spot + 1, 0)

  if spot < 0 or stride <= 0 { return [] }
  press: Press = if stride < held { :early } else if stride > held { :late } else { :square }
  [press]
    + way_back(spots, spot - stride, stride - press_before(spots, spot, stride).change, stride)
}

proof fn retraces(back: Landing, bare: [Ground], stride: Int) {
  require back.has_lunch and back.spots.size == bare.size
  require every i, ground in bare { ground != :moss and back.spots[i] == ground }
  require can_arrive(bare, back.spot, stride) and (back.stride - stride).abs() <= 1
  claim gets_home(back, way_back(bare, back.spot, stride, back.stride))
  decreases back.spot - start_spot

  if back.spot >= 0 {
    route = way_back(bare, back.spot, stride, back.stride)
    earlier = stride - press_before(bare, back.spot, stride).change
    retraces(back.bounce(route[0]), bare, earlier)
  }
}

proof fn joins_up(spots: List<Ground>, out: [Press], back: [Press]) {
  require gets_home(landing_after(spots, out), back)
  claim gets_home(Landing.first(spots), out + back)
  decreases out.size

  if out.size > 0 {
    (earlier, last) = (out[..out.size - 1], out[out.size - 1])
    joins_up(spots, earlier, [last] + back)
  }
}
