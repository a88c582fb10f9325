// Makes up a creek from a seed. This only proposes stones, and `Creek.verified` has the last word.
import random { Rng }
import ./creek { Creek }
import ./landing { Ground, Landing, Press, longest_stride, spots_from }
import ./route { follow, shortest_route }

const candidate_count = 10

// No seed below 300,000 needs more than 38 layouts to find its candidates.
const most_layouts = 50

// These stand in if no layout is good enough, which no seed is known to cause.
const spare_stones: List<Ground> = spots_from("..m.m.m.m..o...m.mm..mom")

// Returns the trickiest of a few candidates. The same seed always gives the same creek.
pub fn wild_creek(seed: Int, layouts: Int = most_layouts) -> Creek {
  claim terminates
  claim 24 <= result.width() <= 38

  // There's a search for each layout, and one for each press at each landing of each candidate.
  claim shortest_route.calls.size <= max(layouts, 0) + 3_000
  claim before shortest_route(from) { from.spots.size <= 38 }

  var rng = random.new(seed)
  width = rng.between(24, 38)
  var candidates = List<Creek>()
  for tried in 0..layouts {
    invariant shortest_route.calls.size <= tried and candidates.size <= candidate_count
    invariant every creek in candidates { creek.width() == width and creek.par() <= 98 }

    if candidates.size == candidate_count { break }
    creek = Creek.verified(lay_stones(edit rng, width)) else continue
    if is_interesting(creek) { candidates.push(creek) }
  }

  if candidates.max_by(trickiness) is some(trickiest) { return trickiest }
  Creek.verified(spare_stones) else panic("the spare stones have no round trip")
}

fn is_interesting(creek: Creek) -> Bool {
  creek.start.spots.has(:moss) and widest_gap(creek.start) >= 4
}

// Sends a child there and back, and puts a stone wherever they land. Only a stone that's needed
// just once may be mossy.
fn lay_stones(edit rng: Rng, width: Size) -> List<Ground> {
  claim terminates
  claim result.size == width

  var spots = List.filled(width, Ground.water)
  var landing = Landing.first(List.filled(width, Ground.stone))
  var wanted_stride = 3
  while not landing.is_home() {
    invariant wanted_stride >= 2 and every ground in landing.spots { ground == :stone }
    decreases landing.distance_left()

    if landing.stride == wanted_stride { wanted_stride = rng.between(2, longest_stride) }
    landing = landing.bounce(press_toward(landing.stride, wanted_stride))
    if 0 <= landing.spot < width {
      is_mossy = spots[landing.spot] == :water and rng.chance(0.65)
      spots[landing.spot] = if is_mossy { :moss } else { :stone }
    }
  }

  spots
}

fn press_toward(stride: Int, wanted: Int) -> Press {
  if wanted < stride { :early } else if wanted > stride { :late } else { :square }
}

// A good creek has a gap that takes a run-up, and landings that look safe but lead nowhere.
fn trickiness(creek: Creek) -> Int {
  claim shortest_route.calls.size <= 3 * (creek.par() + 1)
  claim before shortest_route(from) { from.spots.size == creek.width() }

  var score = 2 * widest_gap(creek.start)
  for done, landing in follow(creek.start, creek.round_trip) {
    invariant shortest_route.calls.size <= 3 * done

    score += trap_count(landing)
  }

  score
}

fn widest_gap(landing: Landing) -> Int { landing.gaps().map(gap => gap.length()).max() else 0 }

fn trap_count(landing: Landing) -> Int {
  claim shortest_route.calls.size <= 3
  claim before shortest_route(from) { from.spots.size == landing.spots.size }

  Press.all.count(press => {
    next = landing.bounce(press)
    not next.is_splash() and shortest_route(next) is none
  })
}
