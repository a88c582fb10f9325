import tasks
import ./trip { trip_over }
import ./wild { within }

fn review_of(drawing: Str, presses: [Press]) -> Review {
  Review.of(trip_over(drawing, presses)) else panic("the trip didn't end in a splash")
}

test "a trip that's still dry has no review" {
  expect Review.of(trip_over("..o..", [:late, :late, :late])) is none
}

test "a bounce straight into the water" {
  review = review_of("..o..", [:late, :late, :square])
  expect (review.index, review.mistake, review.cause) == (2, :square, :open_water)
  expect review.saving_presses == [:late]
  expect review.way_home.map(landing => landing.spot) == [-1, 2, 5, 2, -1]
}

test "a bounce onto a stone that has sunk" {
  review = review_of("..mm..", [:late, :late, :late, :late, :square])
  expect (review.index, review.mistake, review.cause) == (4, :square, :sunken_stone)
  expect review.saving_presses == [:early]
}

test "a stone that's reached too slowly is a dead end" {
  review = review_of("o.o...", [:late, :late, :early, :late, :late])
  expect (review.index, review.mistake, review.cause) == (2, :early, :dead_end)
  expect review.saving_presses == [:late]
}

test "a trip can be lost on the way out, by sinking what the way back needs" {
  review = review_of("ommmo", [Press.late, :late, :early] + List.filled(7, Press.square))
  expect (review.index, review.mistake, review.cause) == (5, :square, :lost_moss([2]))
  expect review.saving_presses == [:late]
}

test "only the sunken stones that a way home needs are blamed" {
  // The stones at 2 and 6 have both sunk, but the one at 2 would be no help.
  review = review_of("..mm..mm..mm..", List.filled(5, Press.late) + [:early, :late, :early])
  expect review.cause == :lost_moss([6])
}

test "a stop is blamed for itself, though a sunken stone would have made up for it" {
  // On the way back the child stops at 3, and can then only hop onto 2, which has sunk.
  review =
    review_of("oomo", [Press.late, :late, :early] + List.filled(5, Press.square) + [:early, :late])
  expect (review.mistake, review.cause) == (:early, :stopped)
}

test "a splash is soon reviewed, even in a wide creek that's full of stones" {
  // The child hops out over all 40 stones, sinking each, and turns back onto the last of them. A
  // stride of 6 clears five sunken stones, so the one at 5 had to be left standing.
  presses = [Press.late, :late, :early] + List.filled(41, Press.square)
  review = tasks.isolated(limits: within(25ms), () => review_of("m".repeat(40), presses))
  expect (review.way_home[0].spot, review.cause) == (4, :lost_moss([4]))
  expect review.saving_presses == [:late]
}
