import tasks
import ./landing { Ground, spots_from }
import ./wild { within }

fn start(drawing: Str) -> Landing { Landing.first(spots_from(drawing)) }

fn stops(drawing: Str) -> List<Int>? {
  route = try shortest_route(start(drawing))
  follow(start(drawing), route).map(landing => landing.spot)
}

test "a single bare stone is used both ways" { expect stops("..o..") == [-4, -3, -1, 2, 5, 2, -1] }

test "a single mossy stone gets the child across, but not back" { expect stops("..m..") is none }

test "a second mossy stone makes the way back" {
  expect stops("..m...") is none
  expect stops("..mm..") == [-4, -3, -1, 2, 6, 3, -1]
}

test "a gap can be too wide for the run-up" { expect stops("...o..") is none }

// The strides are 1 2 3 4 5 6 6 6 6 6 out to spot 41, and then seven of 6 back to -1.
test "a long row of stones is no trouble, whether they sink or not" {
  first = start(each("o", "m").repeat(40))
  expect tasks.isolated(limits: within(10ms), () => shortest_route(first))?.size == 17
}

type Spot = water | stone | moss

// A breadth-first search of every position, rests included, written from the brief alone.
fn fewest_bounces(creek: [Spot]) -> Int? {
  var frontier: List<(Int, Int, Int, List<Int>)> = [(-4, 0, 1, [])]
  var seen = Set.of(frontier), bounces = 0
  while not frontier.is_empty() {
    bounces += 1
    var next = List<(Int, Int, Int, List<Int>)>()
    for (at, stride, heading, sunk) in frontier {
      gone = if creek.get(at) == some(:moss) { (sunk + [at]).sorted() } else { sunk }
      for length in max(stride - 1, 0)..=min(stride + 1, 6) {
        to = at + heading * length
        if heading < 0 and to < 0 { return bounces }
        if creek.get(to) == some(:water) or gone.has(to) { continue }
        position = (to, length, if to >= creek.size { -1 } else { heading }, gone)
        if not seen.has(position) {
          seen.add(position)
          next.push(position)
        }
      }
    }

    frontier = next
  }

  none
}

test "the search agrees with a plain one on any small creek" (spots: [Spot; 12], width: u8) {
  creek = spots[..width % 13]
  grounds = creek.map(spot => Ground.from_name(spot.name) else panic("each spot is a ground"))
  expect shortest_route(Landing.first(grounds))?.size == fewest_bounces(creek)
}

// Tries every route that has no rest in it. Of two equally short ones, it takes the one that's
// first to press squarely, or else late.
fn try_every_route(from: Landing) -> List<Press>? {
  if from.is_home() { return [] }
  if from.is_splash() { return none }
  var best: List<Press>? = none
  for press in [Press.square, :late, :early] {
    if from.stride_after(press) == 0 { continue }
    rest = try_every_route(from.bounce(press)) else continue
    if best is some(route) and route.size <= rest.size + 1 { continue }
    best = [press] + rest
  }

  best
}

test "from any landing, the search picks the route that trying them all would" (
  spots: [Spot; 9],
  width: u8,
  presses: [Press; 9],
) {
  grounds = spots[..width % 10].map(spot => Ground.from_name(spot.name) else panic("it's a ground"))
  for landing in follow(Landing.first(grounds), [Press.late, :late] + presses.list()) {
    expect shortest_route(landing) == try_every_route(landing)
  }
}

test "it does so at each landing of a long creek's round trip, and one press away from each" {
  first =
    start(each("..mo..mm..mm..mm..om.o.m..o...mm.m...o....", ".mm.om.o.mm.m.m.oo.m.om...mm.m.m.mm"))
  for landing in follow(first, shortest_route(first) else panic("it has a round trip")) {
    for press in Press.all {
      expect shortest_route(landing.bounce(press)) == try_every_route(landing.bounce(press))
    }
  }
}
