import unicode
import ./movements { Kind }
import ./samples { sample }
import ./times { Time }

table Pilot | typed: Str | person: Str {
  asa       | "Åsa"      | "åsa"
  asa_again | " åSA"     | "åsa"
  bo        | "Bo"       | "bo"
}

table Ship   | typed: Str | hull: Int {
  skua       | "Skua"     | 1
  skua_again | "SKUA"     | 1
  tern       | "Tern"     | 2
}

data Step { kind: Kind, pilot: Pilot, ship: Ship }

// The number of the step that shows where this person is, if they're aboard.
fn latest_aboard(steps: [Step], person: Str) -> Int? {
  at = try steps.find_last_where(step => step.pilot.person == person and step.kind != :departure)
  has_left = steps[at + 1..].any(step => {
    step.pilot.person == person and step.ship.hull == steps[at].ship.hull
  })

  if has_left { none } else { at }
}

test "each pilot is on the last ship that they boarded or berthed, until they leave it" (
  steps: List<Step>,
) {
  var board = Board.new()
  for at, step in steps {
    board.apply(sample("{at}", step.kind, step.pilot.typed, step.ship.typed))
  }

  people: [Str] = ["bo", "åsa"]
  expect board.rows().map(row => row.movement.id.to_int() else -1)
    == people.filter_map(person => latest_aboard(steps, person))
}

// So few that many times are equal.
type HalfSeconds = Int where 0 <= it <= 11

data TimedStep { step: Step, recorded: HalfSeconds, at: HalfSeconds? }

fn record_of(number: Int, timed: TimedStep) -> Record {
  var record = sample("{number}", timed.step.kind, timed.step.pilot.typed, timed.step.ship.typed)
  record.recorded = Moment.from_ms(500 * timed.recorded)
  if timed.at is some(at) { record.movement.at = Time.of(Moment.from_ms(500 * at)) }
  record
}

fn numbers_aboard(board: Board) -> List<Int> {
  board.rows().map(row => row.movement.id.to_int() else -1)
}

// The slow way: sort the whole log, and then go by the rules for one that's in order.
fn expected_aboard(log: [TimedStep]) -> List<Int> {
  var seconds = List<Int>()
  for number, timed in log {
    var second = (timed.at else timed.recorded) / 2
    for earlier in log[..number] {
      if timed.at is none and earlier.step.pilot.person == timed.step.pilot.person {
        second = max(second, (earlier.at else earlier.recorded) / 2)
      }
    }

    seconds.push(second)
  }

  order = List.filled_by(log.size, number => number).sorted_by(number => (seconds[number], number))
  steps = order.map(number => log[number].step)
  people: [Str] = ["bo", "åsa"]
  people.filter_map(person => latest_aboard(steps, person).map(at => order[at]))
}

test "after each movement, the board is that of the log so far in order of time" (
  log: List<TimedStep>,
) {
  var board = Board.new()
  for number, timed in log {
    board.apply(record_of(number, timed))
    expect numbers_aboard(board) == expected_aboard(log[..number + 1])
  }
}

test "with no given time, the log's order decides, whatever the clock did" (log: List<TimedStep>) {
  var board = Board.new()
  for number, timed in log {
    board.apply(record_of(number, TimedStep { ..timed, at: none }))
  }

  steps = log.map(timed => timed.step)
  people: [Str] = ["bo", "åsa"]
  expect numbers_aboard(board) == people.filter_map(person => latest_aboard(steps, person))
}

test "movements with different given times make one board, in whatever order they're typed" (
  steps: List<(Step, u8)>,
) {
  var in_order = Board.new(), typed_later = List<(Record, u8)>()
  for number, (step, turn) in steps {
    var record = sample("{number}", step.kind, step.pilot.typed, step.ship.typed)
    record.movement.at = Time.of(Moment.from_seconds(number))
    in_order.apply(record)
    typed_later.push((record, turn))
  }

  var shuffled = Board.new()
  for (record, _) in typed_later.sorted_by(pair => pair.1) { shuffled.apply(record) }
  expect shuffled.rows() == in_order.rows()
}

// Whether the board takes these for one name. That has to be the same for pilots and for ships.
fn are_one_name(a: Str, b: Str) -> Bool {
  var pilots = Board.new(), ships = Board.new()
  pilots.apply(sample("1", :boarding, pilot: a))
  pilots.apply(sample("2", :boarding, pilot: b))
  ships.apply(sample("1", :boarding, ship: a))
  ships.apply(sample("2", :departure, ship: b))
  expect pilots.rows().size == ships.rows().size + 1
  ships.rows().is_empty()
}

// What a person sees in a name, and the ways to type each, with commas between them.
table Glyph   | spellings: Str {
  space       | " ,  ,\t,\u{a0},\u{3000}\n "
  hyphen      | "-"
  a           | "a,A"
  a_ring      | "å,Å,A\u{30a},\u{212b}"
  wide_a      | "ａ,Ａ"
  z           | "z,Z"
  z_dot       | "ż,Ż,z\u{307}"
  i           | "i,I,İ,ı,I\u{307},i\u{307},ı\u{307},İ\u{307}"
  i_acute     | "í,Í,ı\u{301},İ\u{301}"
  i_acute_dot | "í\u{307},Í\u{307},ı\u{301}\u{307}"
  i_dot_below | "ị,Ị,ı\u{323},İ\u{323},I\u{323}\u{307}"
}

type Glyphs = List<Glyph> where it.size <= 4

const invisibles: [Str; 6] = ["", "\u{200b}", "\u{feff}", "\u{ad}\u{200e}", "\u{34f}", "\u{e0100}"]

// `way` picks a spelling, and `pasted` what goes around each of its characters.
data Typing { way: u8, pasted: u8 }
type Typings = [Typing; 5]

fn typed(glyphs: [Glyph], typings: Typings) -> Text {
  var text = ""
  for at, glyph in glyphs {
    Typing { way, pasted } = typings[at % typings.size]
    ways = glyph.spellings.split(',').list()
    invisible = invisibles[Int(pasted) % invisibles.size]
    for c in ways[Int(way) % ways.size].chars { text.add("{invisible}{c}{invisible}") }
  }

  text
}

fn words_seen(glyphs: [Glyph]) -> List<Text> {
  spelled_out = glyphs.map(glyph => if glyph == :space { " " } else { "<{glyph.name}>" }).join("")
  spelled_out.words().map(word => copy word)
}

test "two names match exactly if a person sees the same words, however each was typed" (
  start: Glyphs,
  end: Glyphs,
  one: Typings,
  other: Typings,
) {
  // Only their middles differ. Each has an `a`, so that it isn't blank.
  var middles: List<List<Glyph>> = [[]]
  for glyph in Glyph.all { middles.push([glyph]) }
  names = middles.map(middle => start + [Glyph.a] + middle + end)

  for first in names {
    for second in names {
      expect are_one_name(typed(first, one), typed(second, other))
        == (words_seen(first) == words_seen(second))
    }
  }
}

test "any one character counts as nothing, a space or an i exactly if it is one" {
  for code in List.filled_by(0x3200, i => i) + [0xfe0f, 0xfeff, 0xffa0, 0xfffd, 0x1d173, 0xe0fff] {
    c = Char.of(u32(code)) else panic("none is a surrogate")
    expect are_one_name("x{c}y", "xy") == unicode.is_default_ignorable(c)
    expect are_one_name("x{c}y", "x y") == c.is_space()
    expect are_one_name("x{c}y", "xiy") == (c is 'I' | 'i' | 'İ' | 'ı')
  }
}
