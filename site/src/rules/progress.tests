test "finishing a wild creek opens the next" {
  var progress = Progress {}
  expect progress.last_open_level() == 13
  progress.record(13, [])
  expect progress.last_open_level() == 14
}
