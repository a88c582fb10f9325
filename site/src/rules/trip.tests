import ./landing { spots_from }

pub fn trip_over(drawing: Str, presses: [Press]) -> Trip {
  var trip = Trip(Creek.verified(spots_from(drawing)) else panic("it has no round trip"))
  for press in presses { trip.bounce(press) }
  trip
}

test "a creek that can be crossed only one way is refused" {
  expect Creek.verified(spots_from("..m..")) is none
  expect Creek.verified(spots_from("..o.."))?.par() == 6
}

test "waiting on the bank leaves no history, and a rest isn't counted as a bounce" {
  expect trip_over("..o..", [:square, :early, :square]).landings.size == 1
  expect trip_over("..o..", [:late, :early, :square, :late]).bounce_count() == 2
}

test "the last chance may be the landing just before the splash" {
  trip = trip_over("..o..", [:late, :late, :square])
  expect trip.now().is_splash()
  chance = trip.last_chance()
  expect trip.landings[chance.index].spot == -1
  expect chance.way_home == [:late, :square, :square, :square]
}

test "the last chance allows for the stones that had sunk" {
  // The child hops over every stone, and so sinks 1, 2 and 3.
  var trip = trip_over("ommmo", [:late, :late, :early, :square, :square, :square, :square])
  expect trip.now().spot == 4
  for press in [Press.square, :square, :square] { trip.bounce(press) }
  expect trip.now().is_splash() and trip.now().spot == 3

  // With all three gone, the gap is wider than any stride that can be reached from 3 or 4. The
  // child had to leave one standing, and could last do that by jumping from 2.
  chance = trip.last_chance()
  expect trip.landings[chance.index].spot == 2

  trip.rewind()
  expect trip.now().spots == [:stone, :sunken, :moss, :moss, :stone]
}
