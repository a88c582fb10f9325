import tasks

// The proved limits are far above what any creek needs, so this keeps the real work small. In a
// test, a nanosecond is one unit of `stet eval --cost`, on any machine.
pub fn within(most: Duration) -> tasks.Limits { tasks.Limits { cpu: :total(most) } }

fn expect_playable(creek: Creek) {
  expect creek.start.spots.has(:moss) and creek.start.gaps().any(gap => gap.length() >= 4)
}

test "any seed soon gives a creek with moss and a wide gap" (seed: Int) {
  set_time_limit(120s)
  expect_playable(tasks.isolated(limits: within(60ms), () => wild_creek(seed)))
}

test "so do the seeds that once took longest, and the largest" {
  seed = each(1889, 1909, 4031, 5394, Int.max_value())
  expect_playable(tasks.isolated(limits: within(60ms), () => wild_creek(seed)))
}

test "when the layouts run out, there's still a creek" {
  expect wild_creek(13, layouts: 0).start.spots == spare_stones
  expect_playable(wild_creek(13, layouts: each(0..4)))
}
