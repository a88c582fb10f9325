import ./landing { Press }
import ./layout { Spot, Width, layout_from }
import ./route { follow }

test "each named creek has a round trip, whose length was worked out by another program" {
  pars = List.filled_by(named_count, i => Level.numbered(i + 1).creek.par())
  expect pars == [10, 13, 14, 18, 10, 13, 13, 16, 18, 19, 21, 23]
}

test "the first creek's tip brings the lunchbox home" {
  route = [Press.late, :late] + List.filled(10, Press.square)
  expect follow(Level.numbered(1).creek.start, route).last()?.is_home() == true
}

test "the tips name gaps that are really there" {
  for (number, length) in [(2, 4), (8, 5), (10, 6)] {
    expect Level.numbered(number).creek.start.gaps().map(gap => gap.length()).max() == length
  }
}

test "a wild creek is the same each time, and differs from the next" {
  expect Level.numbered(13).creek == Level.numbered(13).creek
  expect Level.numbered(13).creek != Level.numbered(14).creek
}

// Stars are kept by number, so a number has to go on meaning the same stones.
test "the wild creeks are the ones that players already know" {
  for (number, stones) in [
    (13, "..o.o.m..m.o...m.m..m.m.m.m"),
    (14, "o.m...o....o...o..m.om...mo...mo.."),
    (15, "..m.mm...mm...oo...mm.m.m.mm.m.mo."),
    (60, "..o.o.mo.mo..mm..m.mm.m..o...om"),
    (500, "o.o...o....o...o..o.m.mm...o..mom.mom"),
    (1889, "..o.o.m..m.o.o.m..m.m...m.m..o.m.m.o"),
    (4191, ".mm.om.o.mm.m.m.oo.m.om...mm.m.m.mm"),
  ] {
    expect Level.numbered(number).creek.start.spots == spots_from(stones)
  }
}

test "a wild creek has moss, and a gap that takes a run-up" {
  number = each(13..60)
  start = Level.numbered(number).creek.start
  expect start.spots.has(:moss) and start.gaps().any(gap => gap.length() >= 4)
}

test "a swapped creek has its stones in reverse order, and a par of its own" {
  swapped = Level.numbered(3).swapped() else panic("it has a round trip both ways")
  expect swapped.creek.start.spots == spots_from(".o..o...o....o...o..o.o")
  expect swapped.creek.par() == 15 and swapped.is_swapped and swapped.id == :numbered(3)
}

test "half of the named creeks have no round trip from the other bank" {
  pars = List.filled_by(named_count, i => Level.numbered(i + 1).swapped()?.creek.par())
  expect pars == [10, 13, 15, none, 10, 13, none, none, none, none, 20, none]
}

test "swapping back gives a numbered creek as it was" {
  level = Level.numbered(each(1..=30))
  if level.swapped() is some(swapped) { expect swapped.swapped() == level }
}

test "a built creek swaps to the one whose code is spelled backward" (
  drawn: [Spot; 14],
  width: Width,
) {
  code = layout_from(drawn[..4 + width % 11]).code()
  level = Level.built(code, "Mine") catch Flaw(_) { return }
  (count, some(letters)) = code.cut('-') else panic("a code has a hyphen")
  backward: Level? = Level.built(
    "{count}-{letters.bytes.reversed().utf8_lossy()}",
    "Mine",
  ) catch Flaw(_) {
    none
  }

  expect level.swapped()?.creek == backward?.creek
  if level.swapped() is some(swapped) { expect swapped.swapped() == level }
}
