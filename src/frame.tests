// The checksum is the standard check value of CRC-32.
expect encode("123456789") == "\u{1e}00000009 cbf43926 123456789\n".bytes

expect not can_hold("a\nb") and not can_hold("a\u{1e}b") and can_hold("")

test "bytes that no writer could have left are damage" {
  expect judge(each("hello\n", "\n", "\0\0\0", "\u{1e}00x", "\u{1e}00000009 cbf43926 1234\n"))
    == :damaged
}

test "a finished frame that lost its end mark is damage, and not a fragment" {
  expect judge("\u{1e}00000009 cbf43926 123456789") == :cut_short
  expect judge("\u{1e}00000009 cbf43926 123456789x") == :damaged
}
