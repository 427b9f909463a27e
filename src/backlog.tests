import ./helpers { at }

test "a screen is dropped a minute after it last accepted anything" {
  var backlog = Backlog.new()
  expect backlog.note_stall(100, at(0)) == 1ms
  expect backlog.note_stall(100, at(59)) == 50ms
  expect backlog.note_stall(101, at(60)) == 1ms
  expect backlog.note_stall(101, at(119)) == 50ms
  expect backlog.note_stall(101, at(120)) fails :aborted
}
