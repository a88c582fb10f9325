// The search for a way home that has no rests in it.
//
// Playing forward alone would have to remember every stone that had sunk, and there are too many
// such histories. So a route is built from both of its ends, always at the end that's nearer to the
// near bank. Whatever has sunk is then behind both ends, where the rest of the route can't go, so
// each pair of ends has one answer, which is worked out once.
import ./landing { Landing, Press, Stride, longest_stride }
import ./leg {
  Stop, add_last_press, drop_last_press, leads_to, steps_back, stones_behind_never_matter,
}

// The ends of the part of a route that's still to be found.
data Leg { from: Stop, to: Stop }

// The search calls this for each leg that it looks at, so the limits on its work count these calls.
fn leg_of(from: Landing, to: Stop) -> Leg { Leg { from: Stop.at(from), to } }

// `known` has the legs that have been worked out, with none for one that can't be done.
type Search { start: ProofOnly<Landing>, known: Map<Leg, List<Press>?> = Map() }
  claim every leg, answer in @known { is_answer(@start, leg, answer) }
  claim every leg, _ in @known { is_possible(@start, leg) }
  claim every method { @start == old @start }

// Whether a bounce from the creek can end here, on the near bank.
pub spec fn is_homecoming(stop: Stop) -> Bool { -stop.stride <= stop.spot < 0 }

// Returns the best of the routes that end with a bounce onto the near bank.
pub fn search_from(start: Landing) -> List<Press>? {
  claim terminates
  claim if succeeds { leg_of.calls.size <= 2_100 * start.width_with_banks() }
  claim if result is some(best) {
    any to: Stop { to.spot < 0 and leads_to(start, best, to) }
  }

  claim every to: Stop {
    if is_homecoming(to) { is_unbeaten(result, start, to) }
  }

  var search = Search { start: proof_only(start) }, best: List<Press>? = none
  for stride in 1..longest_stride + 1 {
    invariant leg_of.calls.size <= 3 * search.known.size + 6 * stride
    invariant if best is some(found) {
      any to: Stop { to.spot < 0 and leads_to(start, found, to) }
    }

    for spot in -stride..0 {
      invariant leg_of.calls.size <= 3 * search.known.size + 7 * stride + spot
      invariant if best is some(found) {
        any to: Stop { to.spot < 0 and leads_to(start, found, to) }
      }

      invariant every to: Stop {
        if is_homecoming(to) and (to.stride < stride or (to.stride == stride and to.spot < spot)) {
          is_unbeaten(best, start, to)
        }
      }

      best = better(best, search.route(start, Stop { spot, stride }))
    }
  }

  proof legs_are_few(start, search.known.keys())
  best
}

// Returns the best route between two ends. It asks about at most three shorter legs, and only the
// first time that it meets these ends.
fn Search.route(edit self, from: Landing, to: Stop) -> List<Press>? {
  proved require are_close(@start, leg_of(from, to))
    and from.width_with_banks() == @start.width_with_banks()
  proved require if from.ground_at(to.spot).can_bear_weight { is_reached(@start, from, to) }
  claim is_best(result, from, to)
  claim @has_only_added(old self, distance_left(@start, leg_of(from, to)))
  claim leg_of.calls.size <= 3 * @added_since(old self) + 1
  decreases (distance_left(@start, leg_of(from, to)), 1)

  if from.is_splash() or not from.ground_at(to.spot).can_bear_weight { return none }
  if from.has_lunch and from.spot <= to.spot {
    return if Stop.at(from) == to { [] } else { none }
  }

  if to.stride == 0 { return none }

  leg = leg_of(from, to)
  if @known.get(leg) is some(answer) { return answer }
  best = if from.spot <= to.spot { @by_first_press(from, to) } else { @by_last_press(from, to) }
  proof answers_every_alike(@start, from, to, best)
  @known[leg] = best
  best
}

fn Search.by_first_press(edit self, from: Landing, to: Stop) -> List<Press>? {
  proved require are_close(@start, leg_of(from, to)) and is_reached(@start, from, to)
  proved require not from.is_splash() and not from.has_lunch and from.spot <= to.spot
  claim is_best(result, from, to)
  claim @has_only_added(old self, distance_left(@start, leg_of(from, to)) - 1)
  claim leg_of.calls.size <= 3 * @added_since(old self) + 3
  decreases (distance_left(@start, leg_of(from, to)), 0)

  var best: List<Press>? = none
  for done, press in Press.all {
    invariant leg_of.calls.size <= 3 * @added_since(old self) + done
    invariant if best is some(found) { leads_to(from, found, to) }
    invariant every route: List<Press> {
      if leads_to(from, route, to) and Press.all[..done].has(route[0]) {
        is_within(best, route.size)
      }
    }

    if from.stride_after(press) == 0 { continue }
    rest = @route(from.bounce(press), to) else continue
    best = better(best, [press] + rest)
  }

  best
}

fn Search.by_last_press(edit self, from: Landing, to: Stop) -> List<Press>? {
  proved require are_close(@start, leg_of(from, to)) and is_reached(@start, from, to)
  proved require to.stride > 0 and from.ground_at(to.spot).can_bear_weight and to.spot < from.spot
  claim is_best(result, from, to)
  claim @has_only_added(old self, distance_left(@start, leg_of(from, to)) - 1)
  claim leg_of.calls.size <= 3 * @added_since(old self) + 3
  decreases (distance_left(@start, leg_of(from, to)), 0)

  var best: List<Press>? = none
  for done, press in Press.all {
    invariant leg_of.calls.size <= 3 * @added_since(old self) + done
    invariant if best is some(found) { leads_to(from, found, to) }
    invariant every route: List<Press>, before: Stop, last: Press {
      if leads_to(from, route, before)
          and steps_back(before, last, to)
          and Press.all[..done].has(last) {
        is_within(best, route.size + 1)
      }
    }

    stride = Stride.of(to.stride - press.change) else continue
    before = Stop { spot: to.spot + to.stride, stride }
    rest = @route(from, before) else continue
    proof add_last_press(from, rest, before, press, to)
    best = better(best, rest + [press])
  }

  prove every route: List<Press> {
    if leads_to(from, route, to) { is_within(best, route.size) }
  } by {
    drop_last_press(from, route, to)
  }

  best
}

// Of two equally short routes, the better is the first to keep its stride, or else to lengthen it.
fn better(take a: List<Press>?, take b: List<Press>?) -> List<Press>? {
  claim result == a or result == b
  claim if a is some(first) { is_within(result, first.size) }
  claim if b is some(second) { is_within(result, second.size) }

  first = a else return b
  second = b else return first
  if first.size != second.size {
    return if second.size < first.size { second } else { first }
  }

  for i, press in first {
    if press != second[i] {
      return if rank(second[i]) < rank(press) { second } else { first }
    }
  }

  first
}

table rank(press: Press) -> Int {
  :square => 0
  :late   => 1
  :early  => 2
}

// The rest of this file is for the proofs: first that the answers are right, and then that there
// are few of them.

pub spec fn is_within(answer: List<Press>?, size: Int) -> Bool {
  answer is some(route) and route.size <= size
}

pub spec fn is_unbeaten(answer: List<Press>?, from: Landing, to: Stop) -> Bool {
  every route: List<Press> {
    if leads_to(from, route, to) { is_within(answer, route.size) }
  }
}

spec fn is_best(answer: List<Press>?, from: Landing, to: Stop) -> Bool {
  is_unbeaten(answer, from, to) and if answer is some(route) { leads_to(from, route, to) }
}

// Whether a search from `start` can be at these ends: no stone has sunk at or beyond either.
spec fn is_reached(start: Landing, from: Landing, to: Stop) -> Bool {
  from.has_lunch == (start.has_lunch or from.spot >= start.spots.size)
    and from.spots.size == start.spots.size
    and every spot in 0..from.spots.size {
      spot < min(from.spot, to.spot) or from.spots[spot] == start.spots[spot]
    }
}

spec fn is_answer(start: Landing, leg: Leg, answer: List<Press>?) -> Bool {
  every from: Landing {
    if Stop.at(from) == leg.from and is_reached(start, from, leg.to) {
      is_best(answer, from, leg.to)
    }
  }
}

proof fn answers_every_alike(start: Landing, from: Landing, to: Stop, answer: List<Press>?) {
  require is_reached(start, from, to) and is_best(answer, from, to)
  claim is_answer(start, leg_of(from, to), answer)

  prove every other: Landing {
    if Stop.at(other) == Stop.at(from) and is_reached(start, other, to) {
      is_best(answer, other, to)
    }
  } by {
    if answer is some(route) { stones_behind_never_matter(from, other, route, to) }

    // It works the other way too, so the other landing has no route that this one lacks.
    prove every route: List<Press> {
      if leads_to(other, route, to) { leads_to(from, route, to) }
    } by {
      stones_behind_never_matter(other, from, route, to)
    }
  }
}

// This falls with each press that's added at either end.
spec fn distance_left(start: Landing, leg: Leg) -> Int {
  2 * start.width_with_banks() - leg.from.spot - leg.to.spot
}

// Whether all the legs that have been worked out since then had no more than this distance left.
spec fn Search.has_only_added(self, then: Search, distance: Int) -> Bool {
  @known.size >= then.known.size and every leg, _ in @known {
    then.known.has(leg) or distance_left(@start, leg) <= distance
  }
}

spec fn Search.added_since(self, then: Search) -> Int { @known.size - then.known.size }

// Since the nearer end is the one that moves, the two stay within a bounce of each other, once the
// first has left the start.
spec fn are_close(start: Landing, leg: Leg) -> Bool {
  gap = leg.from.spot - leg.to.spot
  leg.to.spot >= -leg.to.stride
    and gap >= -longest_stride
    and (gap <= longest_stride or leg.from == Stop.at(start))
}

spec fn is_possible(start: Landing, leg: Leg) -> Bool {
  are_close(start, leg) and leg.to.spot < start.spots.size + longest_stride
}

// Gives each leg its own number, from 14 gaps and 7 strides at each end: 686 for each spot.
spec fn slot_of(leg: Leg) -> Int {
  gap = min(leg.from.spot - leg.to.spot, longest_stride + 1)
  (((leg.to.spot + longest_stride) * 14 + gap + longest_stride) * 7 + leg.from.stride) * 7
    + leg.to.stride
}

proof fn legs_are_few(start: Landing, legs: [Leg]) {
  require legs.all_distinct(leg => leg) and every leg in legs { is_possible(start, leg) }
  claim legs.size <= 686 * start.width_with_banks()

  pigeonhole_in_range(legs, leg => slot_of(leg), 0, 686 * start.width_with_banks())
}
