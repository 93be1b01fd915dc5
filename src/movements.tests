import ./frame

fn with_remark(remark: Str) -> Record {
  Record {
    recorded: Moment.epoch(),
    movement: Movement { id: "a1", kind: :boarding, pilot: "Ann", ship: "Skua", remark },
  }
}

test "any record can be framed, and reads back" (movement: Movement) {
  record = Record { recorded: Moment.epoch(), movement }
  expect decode(frame.payload_of(record.framed())) == record
}

test "a remark can hold any ASCII character, even a frame's marks" {
  record = with_remark("{Char(u8(each(0..128)))}")
  expect decode(frame.payload_of(record.framed())) == record
}

test "an id is one visible word" {
  expect not is_one_word(each("", "a b", "a\n", "a\u{a0}", "\u{202e}a"))
  expect is_one_word("0106-åsa/2")
}
