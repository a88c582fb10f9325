import ./landing { Ground, spots_from }

fn start(drawing: Str) -> Landing { Landing.first(spots_from(drawing)) }

fn stops(drawing: Str) -> List<Int>? {
  route = try shortest_route(start(drawing))
  follow(start(drawing), route).map(landing => landing.spot)
}

test "a single bare stone is used both ways" { expect stops("..o..") == [-4, -3, -1, 2, 5, 2, -1] }

test "a single mossy stone gets the child across, but not back" { expect stops("..m..") is none }

test "a second mossy stone makes the way back" {
  expect stops("..m...") is none
  expect stops("..mm..") == [-4, -3, -1, 2, 6, 3, -1]
}

test "a gap can be too wide for the run-up" { expect stops("...o..") is none }

type Spot = water | stone | moss

// A breadth-first search of every position, rests included, written from the brief alone.
fn fewest_bounces(creek: [Spot]) -> Int? {
  var frontier: List<(Int, Int, Int, List<Int>)> = [(-4, 0, 1, [])]
  var seen = Set.of(frontier), bounces = 0
  while not frontier.is_empty() {
    bounces += 1
    var next = List<(Int, Int, Int, List<Int>)>()
    for (at, stride, heading, sunk) in frontier {
      gone = if creek.get(at) == some(:moss) { (sunk + [at]).sorted() } else { sunk }
      for length in max(stride - 1, 0)..=min(stride + 1, 6) {
        to = at + heading * length
        if heading < 0 and to < 0 { return bounces }
        if creek.get(to) == some(:water) or gone.has(to) { continue }
        position = (to, length, if to >= creek.size { -1 } else { heading }, gone)
        if not seen.has(position) {
          seen.add(position)
          next.push(position)
        }
      }
    }

    frontier = next
  }

  none
}

test "the search agrees with a plain one on any small creek" (spots: [Spot; 12], width: u8) {
  creek = spots[..width % 13]
  grounds = creek.map(spot => Ground.from_name(spot.name) else panic("each spot is a ground"))
  expect shortest_route(Landing.first(grounds))?.size == fewest_bounces(creek)
}
