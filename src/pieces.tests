import ./frame

expect boundaries("") == [0]
expect boundaries("a\n\nb\u{1e}\u{1e}c\nd") == [0, 2, 3, 4, 5, 8, 9]

test "a frame that lacks only its end mark isn't completed by the next one" {
  first = frame.encode("first")
  torn = first[..first.size - 1]
  log = concat([torn, frame.encode("second")])
  expect boundaries(log) == [0, torn.size, log.size]
}
