fn after(drawing: Str, presses: [Press]) -> Landing {
  var landing = Landing.first(spots_from(drawing))
  for press in presses { landing = landing.bounce(press) }
  landing
}

test "a trip starts four units up the near bank, at rest and without the lunchbox" {
  start = after(each("", "o", "m.o"), [])
  expect (start.spot, start.stride, start.has_lunch, start.is_final()) == (-4, 0, false, false)
}

test "the child bounces on the spot until a late press" {
  waiting = after("o", [:square, :early])
  expect (waiting.spot, waiting.stride) == (-4, 0)
  moving = after("o", [:square, :late])
  expect (moving.spot, moving.stride) == (-3, 1)
}

test "early, square and late shorten, keep and lengthen the stride" {
  expect after("ooo", [:late, :late, :early]).spot == 0
  expect after("ooo", [:late, :late, :square]).spot == 1
  expect after("ooo", [:late, :late, :late]).spot == 2
}

test "the spring gives no more than six" {
  landing = after("o".repeat(40), [Press.late; 8])
  expect (landing.spot, landing.stride) == (-4 + 21 + 6 + 6, 6)
}

test "water is a splash, and nothing follows it" {
  splash = after("o.o", [:late, :late, :square])
  expect splash.is_splash() and not splash.is_home()
  expect splash.bounce(:late) == splash
}

test "the far bank gives the lunchbox, and the stride carries over to the way back" {
  turning = after(".o", [:late, :late, :square, :square])
  expect turning.spot == 3 and turning.has_lunch and not turning.is_final()
  expect turning.bounce(:square).spot == 1
  expect turning.bounce(:square).bounce(:square).is_home()
}

test "a mossy stone bears one landing" {
  expect not after(".m", [:late, :late, :square]).is_splash()
  expect after(".m", [:late, :late, :square, :square, :square]).is_splash()
}

test "a mossy stone can't be rested on, but a bare one can" {
  expect after("m.", [:late, :late, :early, :early]).is_splash()
  expect not after("o.", [:late, :late, :early, :early, :square]).is_splash()
}

test "the gaps on each side of a stone join up when it sinks" {
  expect after(".m..o", [:late, :late, :square]).gaps().map(gap => gap.length()) == [2, 3, 1]
  expect after(".m..o", [:late, :late, :square, :late]).gaps().map(gap => gap.length()) == [5, 1]
}
