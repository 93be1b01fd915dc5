// Which ids, names and remarks `add` takes, and how they're kept.
import json
import shlex
import unicode
import server/scenarios { CommandResult, read_file, read_file_bytes, run_command, write_file }
import ../movements
import ../samples { framed, sample, with_forged_remark }
import ./station { argument, at_station, boarding, ids_listed, latin_1_name, refusal, rows_in }

with scenarios

// `add` once took such ids and names.
fn write_log_with_invisibles() {
  write_file("log", framed([sample("a1\u{200b}"), sample("b1", pilot: "\u{200b}", ship: "Tern")]))
}

test "a pasted id with an invisible character is refused, so a typed retry appears once" {
  at_station(() => {
    pasted = run_command(boarding("a1\u{200b}"))
    expect run_command(boarding("a1")).exit_code == 0
    expect ids_listed() == ["a1"]
    expect pasted == refusal("--id: can't have an invisible character")
  })
}

test "an id that's refused says why, and writes nothing, even if the log has it" {
  at_station(() => {
    write_log_with_invisibles()
    before = read_file("log")
    id = each("c1\u{200b}", "a1\u{200b}", "\u{feff}", "\u{200e}c1", "c \u{ad}1")
    expect run_command(boarding("'{id}'")) == refusal("--id: can't have an invisible character")
    expect run_command(boarding("'c 1'")) == refusal("--id: has to be one word")
    expect read_file("log") == before
  })
}

test "a name of only white space and invisible characters is blank" {
  at_station(() => {
    name = each(" ", "\u{200b}", "\u{feff} \u{200b}")
    expect run_command(boarding("c1", pilot: name)) == refusal("--pilot: can't be blank")
    expect run_command(boarding("c1", ship: name)) == refusal("--ship: can't be blank")
    expect read_file("log") is none
  })
}

test "a log that already has an invisible id or name reads in full" {
  at_station(() => {
    write_log_with_invisibles()
    expect run_command("list log") == CommandResult {
      stdout: """
        1970-01-01T00:00:00Z\ta1\u{200b}\tboarding\tAnn\tSkua\t\t\t1970-01-01T00:00:00Z
        1970-01-01T00:00:00Z\tb1\tboarding\t\u{200b}\tTern\t\t\t1970-01-01T00:00:00Z

        """,
    }

    expect run_command("check log")
      == CommandResult { stdout: "2 movements, 0 fragments, 0 damaged stretches\n" }
    expect run_command("aboard log").stdout.lines().size == 3
  })
}

test "a name that can be seen is stored as it was typed" {
  at_station(() => {
    name = "\u{feff} İpek  Işık\u{200b}"
    expect run_command("add log boarding --id a1 --pilot '{name}' --ship '{name}'").exit_code == 0
    expect movements.decode(run_command("list log --json").stdout)?.movement
      == sample("a1", pilot: name, ship: name).movement
  })
}

test "a remark stays on its own line, and JSON gives it back exactly" {
  at_station(() => {
    record = with_forged_remark("a1")
    write_file("log", record.framed())
    expect ids_listed() == ["a1"]
    expect movements.decode(run_command("list log --json").stdout) == record
  })
}

test "a name in Latin-1 is refused, and creates no log" {
  at_station(() => {
    expect run_command("add log boarding --id j1 --pilot {latin_1_name()} --ship Skua")
      == refusal("--pilot has to be UTF-8")
    expect read_file("log") is none
  })
}

type Field = id | pilot | ship | place | remark

// A lookalike is a real character among those that `argument` uses for bytes that aren't UTF-8.
type Piece = byte(u8) | char(Char) | lookalike(u8)

fn bytes_of(pieces: [Piece]) -> List<u8> {
  pieces.flat_map(piece => match piece {
    :byte(byte) => concat([[byte]])
    :char(c) => concat(["{c}"])
    :lookalike(low) => concat(["{Char.of(0x10fe00 + u32(low)) else panic("no character")}"])
  })
}

test "whatever bytes are given as a movement's text, it's recorded with just those or refused" (
  field: Field,
  pieces: List<Piece>,
) {
  at_station(() => {
    // No argument can hold a zero.
    given = concat(["x", bytes_of(pieces).filter(byte => byte != 0)])
    options =
      Field.all.map(each => "--{each.name}={if each == field { argument(given) } else { "x" }}")
    result = run_command("add log boarding {shlex.join(options.map(option => option[..]))}")

    text = given.utf8() else {
      expect result == refusal("--{field.name} has to be UTF-8") and read_file_bytes("log") is none
      return
    }

    is_one_visible_word = text.chars.all(c => {
      not c.is_space() and not c.is_unsafe_to_print() and not unicode.is_default_ignorable(c)
    })

    if field == :id and not is_one_visible_word {
      expect result.exit_code == 2 and read_file_bytes("log") is none
      return
    }

    record = movements.decode(run_command("list log --json").stdout) else panic("{result}")
    movements.Movement { id, pilot, ship, place, remark, .. } = record.movement
    expect [id, pilot, ship, place, remark][Int(field)] == text
  })
}

test "a private-use character that's proper UTF-8 is stored as it was given" {
  at_station(() => {
    name = "J\u{10fef6}rn"
    expect run_command("add log boarding --id a1 --pilot {argument(name)} --ship Skua").exit_code
      == 0
    expect movements.decode(run_command("list log --json").stdout)?.movement
      == sample("a1", pilot: name).movement
  })
}

test "a name that was once taken in Latin-1 reads as it did" {
  at_station(() => {
    record = sample("j1", pilot: "J\u{10fef6}rn")
    write_file("log", record.framed())
    expect run_command("list log --json") == CommandResult { stdout: "{json.encode(record)}\n" }
    expect rows_in(run_command("aboard log").stdout) == ["J\u{fffd}rn Skua"]
  })
}

test "a log's name can have any bytes" {
  at_station(() => {
    expect run_command("add {latin_1_name()} boarding --id a1 --pilot Ann --ship Skua").exit_code
      == 0
    expect rows_in(run_command("aboard {latin_1_name()}").stdout) == ["Ann Skua"]
  })
}
