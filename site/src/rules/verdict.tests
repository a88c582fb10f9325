import tasks
import ./landing { Ground, spots_from }
import ./layout { Spot, Width, layout_from }
import ./wild { within }

fn verdict(drawing: Str) -> Verdict {
  Verdict.of(Layout.of(spots_from(drawing)) else panic("it's outside the widths"))
}

test "a creek that can't be crossed marks the furthest stone in reach, if there is one" {
  expect verdict("............") == :out_of_reach(none)
  expect verdict("...o........") == :out_of_reach(none)
  expect verdict("..o...o.....") == :out_of_reach(6)
  expect verdict("..m...m......o") == :out_of_reach(6)
}

test "a creek with a round trip has a par" {
  expect verdict("..o...o...o.") == :par(10) and verdict("..o...o...") == :par(8)
  expect verdict("m".repeat(42)) == :par(19)
}

test "moss that leaves no way back is marked, with none to spare" {
  expect verdict("..o...m...m.") == :no_way_back([6, 10])
  expect verdict("..o...m...o.") == :no_way_back([6])
  expect verdict("..mm..mm..m...") == :no_way_back([10])
}

// Plays every press from every landing on the way out, rests included.
fn furthest_by_playing(spots: List<Ground>) -> Int {
  var waiting: List<Landing> = [Landing.first(spots)], seen = Set<Landing>(), furthest = -1
  while waiting.pop() is some(landing) {
    if landing.is_splash() or seen.has(landing) { continue }
    seen.add(landing)
    furthest = max(furthest, landing.spot)
    if not landing.has_lunch {
      waiting.extend(Press.all.map(press => landing.bounce(press)))
    }
  }

  furthest
}

fn has_round_trip(spots: List<Ground>, bare: [Int]) -> Bool {
  var changed = copy spots
  for spot in bare { changed[spot] = :stone }
  Creek.verified(changed) is not none
}

test "the verdict and its marks are true of any small creek" (drawn: [Spot; 14], width: Width) {
  built = layout_from(drawn[..4 + width % 11])
  spots = built.spots
  furthest = furthest_by_playing(spots)
  match Verdict.of(built) {
    :par(par) => expect Creek.verified(spots)?.par() == par
    :out_of_reach(stone) => expect furthest < spots.size and furthest == (stone else -1)
    :no_way_back(stones) => {
      expect furthest >= spots.size and not stones.is_empty() and has_round_trip(spots, stones)
      for stone in stones {
        expect spots[stone] == :moss
        expect not has_round_trip(spots, stones.filter(other => other != stone))
      }
    }
  }
}

// Each of these 32 mossy stones takes a search. The last gaps are 6, so their ends are needed
// twice.
test "the verdict on a wide creek that's full of moss comes soon" {
  expect tasks.isolated(limits: within(300ms), () => verdict("{"m".repeat(31)}.....m....."))
    == :no_way_back([30, 36])
}
