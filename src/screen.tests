import ./helpers { nth_pair }

test "a screen at its quota can repeat a pair but not add one" {
  var screen = Screen.new()
  expect screen.watch(List.filled_by(999, nth_pair))
  expect not screen.watch([nth_pair(999), nth_pair(1000)])
  expect screen.watched.size == 999
  expect screen.watch([nth_pair(999), nth_pair(999), nth_pair(0)])
  expect screen.watched.size == 1000
}
