// Makes up a creek from a seed. This only proposes stones, and `Creek.verified` has the last word.
import random { Rng }
import ./creek { Creek }
import ./landing { Ground, Landing, Press, longest_stride }
import ./route { follow, shortest_route }

const candidate_count = 10

// Returns the trickiest of a few candidates. The same seed always gives the same creek.
pub fn wild_creek(seed: Int) -> Creek {
  var rng = random.new(seed)
  width = rng.between(24, 38)
  var candidates = List<Creek>()
  while candidates.size < candidate_count {
    creek = Creek.verified(lay_stones(edit rng, width)) else continue
    if creek.start.spots.has(:moss) and widest_gap(creek.start) >= 4 { candidates.push(creek) }
  }

  candidates.max_by(trickiness) else panic("there are candidates")
}

// Sends a child there and back, and puts a stone wherever they land. Only a stone that's needed
// just once may be mossy.
fn lay_stones(edit rng: Rng, width: Int) -> List<Ground> {
  var spots = List.filled(width, Ground.water)
  var landing = Landing.first(List.filled(width, Ground.stone))
  var wanted_stride = 3
  while not landing.is_home() {
    if landing.stride == wanted_stride { wanted_stride = rng.between(2, longest_stride) }
    landing = landing.bounce(press_toward(landing.stride, wanted_stride))
    if 0 <= landing.spot < width {
      is_mossy = spots[landing.spot] == :water and rng.chance(0.65)
      spots[landing.spot] = if is_mossy { :moss } else { :stone }
    }
  }

  spots
}

fn press_toward(stride: Int, wanted: Int) -> Press {
  if wanted < stride { :early } else if wanted > stride { :late } else { :square }
}

// A good creek has a gap that takes a run-up, and landings that look safe but lead nowhere.
fn trickiness(creek: Creek) -> Int {
  2 * widest_gap(creek.start) + follow(creek.start, creek.round_trip).sum(trap_count)
}

fn widest_gap(landing: Landing) -> Int { landing.gaps().map(gap => gap.length()).max() else 0 }

fn trap_count(landing: Landing) -> Int {
  Press.all.count(press => {
    next = landing.bounce(press)
    not next.is_splash() and shortest_route(next) is none
  })
}
