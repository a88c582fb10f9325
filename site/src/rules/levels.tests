import ./landing { Press }
import ./route { follow, shortest_route }

test "each named creek has a round trip, whose length was worked out by another program" {
  pars = List.filled_by(named_count, i => Level.numbered(i + 1).creek.par())
  expect pars == [10, 13, 14, 18, 10, 13, 13, 16, 18, 19, 21, 23]
}

test "the first creek's tip brings the lunchbox home" {
  route = [Press.late, :late] + List.filled(10, Press.square)
  expect follow(Level.numbered(1).creek.start, route).last()?.is_home() == true
}

test "the tips name gaps that are really there" {
  for (number, length) in [(2, 4), (8, 5), (10, 6)] {
    expect Level.numbered(number).creek.start.gaps().map(gap => gap.length()).max() == length
  }
}

test "a wild creek is the same each time, and differs from the next" {
  expect Level.numbered(13).creek == Level.numbered(13).creek
  expect Level.numbered(13).creek != Level.numbered(14).creek
}

test "a wild creek has moss, and a gap that takes a run-up" {
  number = each(13..60)
  start = Level.numbered(number).creek.start
  expect start.spots.has(:moss) and start.gaps().any(gap => gap.length() >= 4)
}
