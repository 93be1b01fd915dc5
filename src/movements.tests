import ./frame

fn with_remark(remark: Str) -> Record {
  Record {
    recorded: Moment.epoch(),
    movement: Movement { id: "a1", kind: :boarding, pilot: "Ann", ship: "Skua", remark },
  }
}

test "any record can be framed, and reads back" (movement: Movement) {
  record = Record { recorded: Moment.epoch(), movement }
  expect decode(frame.payload_of(record.framed())) == record
}

test "a remark can hold any ASCII character, even a frame's marks" {
  record = with_remark("{Char(u8(each(0..128)))}")
  expect decode(frame.payload_of(record.framed())) == record
}

test "an id is one visible word" {
  expect not is_one_word(each("", "a b", "a\n", "a\u{a0}", "\u{202e}a"))
  expect is_one_word("0106-åsa/2")
}

// The ways in which JSON can write one character.
type Spelling = shortest | lower_hex | upper_hex | escaped_slash

fn spelled(c: Char, spelling: Spelling) -> Text {
  code = Int(c)
  units: List<Int> = if code < 0x10000 {
    [code]
  } else {
    [0xd7c0 + code / 1024, 0xdc00 + code % 1024]
  }

  match spelling {
    :lower_hex => units.map(unit => "\\u{unit.hex(4)}").join("")
    :upper_hex => units.map(unit => "\\u{unit.hex(4).upper_ascii()}").join("")
    :escaped_slash if c == '/' => `\/`
    :shortest | :escaped_slash => if c is '"' | '\\' { "\\{c}" } else { "{c}" }
  }
}

fn id_read_from(spelling: Str) -> Text? {
  payload = json.encode(with_remark("")).replace("a1", spelling)
  decode(payload)?.movement.id
}

test "a record is read however JSON spells its id" (id: Id, spellings: [Spelling; 4]) {
  var spelling = ""
  for at, c in id.char_list() { spelling.add(spelled(c, spellings[at % 4])) }
  expect id_read_from(spelling) == id
}

test "that goes for each character that an id can have" {
  spelling = each(Spelling.all)
  for code in List.filled_by(0x3000, i => i) + [0xfeff, 0xfffd, 0x1f6a2] {
    if Char.of(u32(code)) is some(c) and is_one_word("{c}") {
      expect id_read_from(spelled(c, spelling)) == "{c}"
    }
  }
}

// Reads a record to which another program has added this JSON as `at`.
fn read_with_at(value: Str) -> Record? {
  decode(json.encode(with_remark("")).replace(`"remark":""`, `"remark":"","at":` + value))
}

test "a given time is read in whole seconds, however it's written" {
  spelling = each("1970-01-01T00:01:05Z", "1970-01-01T00:01:05.999Z", "1969-12-31T20:31:05-03:30")
  var expected = with_remark("")
  expected.movement.at = Time.of(Moment.from_seconds(65))
  expect read_with_at(json.quote(spelling)) == expected
}

test "without a given time, a movement's time is the second in which it was recorded" {
  (ms, second) = each((0, 0), (999, 0), (1000, 1), (-1, -1))
  expect Record { ..with_remark(""), recorded: Moment.from_ms(ms) }.time().seconds() == second
}

test "a record whose `at` isn't a time still reads, as it did when that was skipped" {
  value = each(`"pier 4"`, `""`, `"2025-03-04T03:10"`, "1741057800", "null", `{"berth":4}`)
  expect read_with_at(value) == with_remark("")
}
