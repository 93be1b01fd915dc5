// The board that `aboard` and the live view print.
import server/scenarios { CommandResult, run_command, start_command, wait, write_file }
import ../movements { Kind }
import ../samples { Fate, bo_boards_gull, framed, sample, timed, typed_up_ashore }
import ./station { at_station, not_a_time, refusal, rows_at, rows_in }

with scenarios

// Both `aboard` and the live view have to end with this board.
fn expect_board(records: [movements.Record], lines: [Str]) {
  write_file("log", framed(records))
  printed = "{lines.join("\n")}\n"
  expect run_command("aboard log") == CommandResult { stdout: printed }

  view = start_command("watch log")
  wait(2s)
  expect view.stdout().ends_with("\n\n{printed}\n")
}

// Di's berthing was recorded by a clock that had been set back. Ed's and Flo's times are ties.
fn with_odd_times() -> List<movements.Record> {
  var records: List<movements.Record> = [
    timed(sample("d1", :boarding, "Di", "Skua"), "05:00"),
    timed(sample("d2", :berthing, "di", "Skua"), "04:00"),
    timed(sample("d3", :departure, "Di", "Skua"), "05:05", at: "04:30"),
    timed(sample("e1", :boarding, "Ed", "Tern"), "05:10:00.750"),
    timed(sample("e2", :departure, "Ed", "Tern"), "05:12", at: "05:10"),
    timed(sample("f2", :departure, "Flo", "Gull"), "05:20", at: "05:15"),
    timed(sample("f1", :boarding, "Flo", "Gull"), "05:21", at: "05:15"),
  ]

  records[1].movement.place = "B1"
  records
}

test "aboard shows who is on which ship, even past damage" {
  at_station(() => {
    write_file("log", "")
    expect run_command("aboard log") == CommandResult { stdout: "No pilot is aboard.\n" }

    write_file("log", concat([
      framed([sample("1", :boarding, "Cy", "Tern"), sample("2", :boarding, "Bo", "Skua")]),
      "junk",
      framed([sample("3", :berthing, "Ann", "Nordic Star"), sample("4", :departure, "Cy", "Tern")]),
    ]))
    expect run_command("aboard log") == CommandResult {
      exit_code: 1,
      stdout: """
        PILOT  ABOARD       LATEST    PLACE  TIME
        Ann    Nordic Star  berthing         1970-01-01T00:00:00Z
        Bo     Skua         boarding         1970-01-01T00:00:00Z

        """,
      stderr: "harborlog: DAMAGE at byte 298 (4 bytes): not a readable record\n",
    }
  })
}

test "a departure from another ship moves nobody, and nor does a boarding in its remark" {
  at_station(() => {
    forged = timed(sample("x1", :boarding, "Cy", "Puffin"), "05:21")
    var departure = timed(sample("a2", :departure, "Ann", "Gull"), "05:20")
    departure.movement.remark = "\n{forged.framed().utf8_lossy()}"
    expect_board(
      [timed(sample("a1"), "05:00"), departure],
      [
        "PILOT  ABOARD  LATEST    PLACE  TIME",
        "Ann    Skua    boarding         2025-03-04T05:00:00Z",
      ],
    )
  })
}

test "a departure counts however its names were spaced or pasted" {
  at_station(
    () => expect_board(
      [
        sample("a1", :boarding, "Ann", "Nordic Star"),
        sample("a2", :departure, "Ann", "Nordic  Star"),
        sample("b1", :boarding, "Bo", "Sea Tern"),
        sample("b2", :departure, "Bo", "Sea\u{a0}Tern"),
        sample("c1", :boarding, "Cy", "Grey Gull"),
        sample("c2", :departure, "Cy", "\u{feff} Grey \u{200b}\tGu\u{ad}ll"),
      ],
      ["No pilot is aboard."],
    )
  )
}

test "a pilot whose name was pasted is on the board once" {
  at_station(
    () => expect_board(
      [
        sample("b1", :boarding, "\u{feff}Bo  Ek\u{200e}", "Skua"),
        sample("b2", :boarding, "Bo Ek", "Tern"),
      ],
      [
        "PILOT  ABOARD  LATEST    PLACE  TIME",
        "Bo Ek  Tern    boarding         1970-01-01T00:00:00Z",
      ],
    )
  )
}

test "a Turkish name matches in either case" {
  at_station(
    () => expect_board(
      [sample("i1", :boarding, "İPEK", "Işık"), sample("i2", :departure, "ipek", "IŞIK")],
      ["No pilot is aboard."],
    )
  )
}

test "a missing space or accent makes another name, and names are shown as typed" {
  at_station(
    () => expect_board(
      [
        sample("a1", :boarding, "Ann", "Sea  Tern"),
        sample("a2", :departure, "Ann", "Sea\u{200b}Tern"),
        sample("s1", :boarding, "Åse", "Skua"),
        sample("s2", :departure, "Ase", "Skua"),
      ],
      [
        "PILOT  ABOARD     LATEST    PLACE  TIME",
        "Ann    Sea  Tern  boarding         1970-01-01T00:00:00Z",
        "Åse    Skua       boarding         1970-01-01T00:00:00Z",
      ],
    )
  )
}

test "an earlier job that's typed up later moves nobody, and a departure can be typed first" {
  at_station(() => expect_board(typed_up_ashore() + [bo_boards_gull()], [
    "PILOT  ABOARD  LATEST    PLACE  TIME",
    "Ann    Tern    boarding         2025-03-04T05:00:00Z",
    "Cy     Puffin  berthing  B4     2025-03-04T04:20:00Z",
  ]))
}

test "the log's order decides a tie, and after the clock was set back" {
  at_station(() => expect_board(with_odd_times(), [
    "PILOT  ABOARD  LATEST    PLACE  TIME",
    "di     Skua    berthing  B1     2025-03-04T04:00:00Z",
    "Flo    Gull    boarding         2025-03-04T05:15:00Z",
  ]))
}

test "aboard looks back to any time, which counts as part of the past" {
  at_station(() => {
    write_file("log", framed(typed_up_ashore() + [bo_boards_gull()]))
    expect run_command("aboard log --at 2025-03-04T04:40+01:00") == CommandResult {
      stdout: """
        PILOT  ABOARD  LATEST    PLACE  TIME
        Bo     Gull    boarding         2025-03-04T03:00:00Z
        Cy     Puffin  boarding         2025-03-04T03:40:00Z

        """,
    }

    expect rows_at("03:39:59") == ["Ann Skua", "Bo Gull"]
    expect run_command("aboard log --at 0000-01-01T00:00+01:00").stdout == "No pilot is aboard.\n"
    expect run_command("aboard log --at 9999-12-31T23:59-03:30") == run_command("aboard log")
    expect run_command("aboard log --at 2025-03-04T03:10") == refusal("--at {not_a_time}")
  })
}

test "looking back goes by a movement's own second, and a later one has no effect" {
  at_station(() => {
    write_file("log", framed(with_odd_times()[..4]))
    expect rows_at("04:00") == ["di Skua"]
    expect rows_at("04:30").is_empty()
    expect rows_at("05:00") == ["di Skua"]
    expect rows_at("05:10") == ["di Skua", "Ed Tern"]
  })
}

type Pilot = ann | bo | cy
type Ship = skua | tern
data Written { kind: Kind, pilot: Pilot, ship: Ship, fate: Fate }
type Shift = List<Written> where it.size <= 12

test "aboard and the live view print the pilots who are aboard, and no others" (shift: Shift) {
  at_station(() => {
    var log = List<u8>(), ships: [Ship?; 3] = [none, none, none]
    write_file("log", log)
    view = start_command("watch log")
    for number, Written { kind, pilot, ship, fate } in shift {
      match fate {
        :torn | :damaged => {}
        :whole if kind != :departure => ships[Int(pilot)] = ship
        :whole => if ships[Int(pilot)] == ship { ships[Int(pilot)] = none }
      }

      log.append(fate.bytes_of(sample("m{number}", kind, pilot.name, ship.name)))
      write_file("log", log)
      wait(2s)

      expected = Pilot.all.filter_map(each => ships[Int(each)].map(on => "{each.name} {on.name}"))
      expect rows_in(run_command("aboard log").stdout) == expected
      expect rows_in(view.stdout()) == expected
    }
  })
}
