// These tests run the real main on a simulated machine.
import unicode
import server/scenarios { CommandResult, main_host, run_command, start_command, wait, write_file }
import ./frame
import ./movements { Kind }
import ./samples { Fate, bo_boards_gull, framed, on_the_day, sample, timed, typed_up_ashore }
import ./times { Time }
import ./scenes/emulator { Emulator }
import ./scenes/station {
  at_station, boarding, log_text, not_a_time, refusal, rows_at, rows_in, start_slow_writer,
}

test "list shows a movement's time first and when it was recorded last, in the log's order"
    with scenarios {
  at_station(() => {
    write_file("log", framed(typed_up_ashore()[..3]))
    expect run_command("list log") == CommandResult {
      stdout: """
        2025-03-04T05:00:00Z\ta3\tboarding\tAnn\tTern\t\t\t2025-03-04T05:00:00Z
        2025-03-04T02:10:00Z\ta1\tboarding\tAnn\tSkua\t\t\t2025-03-04T05:10:00Z
        2025-03-04T03:40:00Z\ta2\tdeparture\tAnn\tSkua\t\tby launch\t2025-03-04T05:11:00Z

        """,
    }

    lines = run_command("list log --json").stdout.lines().map(line => copy line)
    expect lines[0].ends_with(`"remark":""}}`)
    expect lines[1].ends_with(`"remark":"","at":"2025-03-04T02:10:00Z"}}`)
  })
}

test "a record whose `at` isn't a time is listed as having none, and isn't damage" with scenarios {
  at_station(() => {
    payload = json.encode(timed(sample("c1", :boarding, "Cy", "Puffin"), "05:30"))
    write_file("log", frame.encode(payload.replace(`"remark":""`, `"remark":"","at":"noon"`)))
    expect run_command("list log") == CommandResult {
      stdout: "2025-03-04T05:30:00Z\tc1\tboarding\tCy\tPuffin\t\t\t2025-03-04T05:30:00Z\n",
    }
  })
}

test "a day's sheet is sorted by time, and has its start but not its end" with scenarios {
  at_station(() => {
    write_file("log", framed(typed_up_ashore() + [bo_boards_gull()]))
    expect run_command("list log --from 2025-03-04T03:40Z --to 2025-03-04T05:00:00Z")
      == CommandResult {
        stdout: """
          2025-03-04T03:40:00Z\ta2\tdeparture\tAnn\tSkua\t\tby launch\t2025-03-04T05:11:00Z
          2025-03-04T03:40:00Z\tc1\tboarding\tCy\tPuffin\t\t\t2025-03-04T05:31:00Z
          2025-03-04T04:20:00Z\tc2\tberthing\tCy\tPuffin\tB4\t\t2025-03-04T05:30:00Z
          2025-03-04T04:30:00Z\tb2\tdeparture\tBo\tGull\t\t\t2025-03-04T05:20:00Z

          """,
      }

    option = each("--from", "--to")
    expect run_command("list log {option} 2025-03-04") == refusal("{option} {not_a_time}")
  })
}

type Second = Int where 0 <= it <= 5
data Times { recorded: Second, has_fraction: Bool, at: Second? }

test "list prints just the period's movements by time, with ties in the log's order" (
  log: List<Times>,
  from: Second?,
  to: Second?,
) with scenarios {
  at_station(() => {
    var records = List<movements.Record>()
    for number, Times { recorded, has_fraction, at } in log {
      var record =
        timed(sample("{number}"), "03:00:0{recorded}{if has_fraction { ".750" } else { "" }}")
      if at is some(second) { record.movement.at = Time.of(on_the_day("03:00:0{second}")) }
      records.push(record)
    }

    var period = "", expected = List<movements.Record>()
    if from is some(second) { period.add(" --from 2025-03-04T03:00:0{second}Z") }
    if to is some(second) { period.add(" --to 2025-03-04T04:00:0{second}+01:00") }
    for second in (from else 0)..(to else 6) {
      for number, each in log {
        if (each.at else each.recorded) == second { expected.push(records[number]) }
      }
    }

    if period == "" { expected = copy records }
    write_file("log", framed(expected))
    printed = [run_command("list log").stdout, run_command("list log --json").stdout]
    write_file("log", framed(records))
    expect run_command("list log{period}") == CommandResult { stdout: printed[0] }
    expect run_command("list log --json{period}") == CommandResult { stdout: printed[1] }
  })
}

test "aboard shows who is on which ship, even past damage" with scenarios {
  at_station(() => {
    write_file("log", "")
    expect run_command("aboard log") == CommandResult { stdout: "No pilot is aboard.\n" }

    write_file("log", concat([
      framed([sample("1", :boarding, "Cy", "Tern"), sample("2", :boarding, "Bo", "Skua")]),
      "junk",
      framed([sample("3", :berthing, "Ann", "Nordic Star"), sample("4", :departure, "Cy", "Tern")]),
    ]))
    expect run_command("aboard log") == CommandResult {
      exit_code: 1,
      stdout: """
        PILOT  ABOARD       LATEST    PLACE  TIME
        Ann    Nordic Star  berthing         1970-01-01T00:00:00Z
        Bo     Skua         boarding         1970-01-01T00:00:00Z

        """,
      stderr: "harborlog: DAMAGE at byte 298 (4 bytes): not a readable record\n",
    }
  })
}

// Both `aboard` and the live view have to end with this board.
fn expect_board(records: [movements.Record], lines: [Str]) {
  write_file("log", framed(records))
  printed = "{lines.join("\n")}\n"
  expect run_command("aboard log") == CommandResult { stdout: printed }

  view = start_command("watch log")
  wait(2s)
  expect view.stdout().ends_with("\n\n{printed}\n")
}

test "a departure counts however its names were spaced or pasted" with scenarios {
  at_station(
    () => expect_board(
      [
        sample("a1", :boarding, "Ann", "Nordic Star"),
        sample("a2", :departure, "Ann", "Nordic  Star"),
        sample("b1", :boarding, "Bo", "Sea Tern"),
        sample("b2", :departure, "Bo", "Sea\u{a0}Tern"),
        sample("c1", :boarding, "Cy", "Grey Gull"),
        sample("c2", :departure, "Cy", "\u{feff} Grey \u{200b}\tGu\u{ad}ll"),
      ],
      ["No pilot is aboard."],
    )
  )
}

test "a pilot whose name was pasted is on the board once" with scenarios {
  at_station(
    () => expect_board(
      [
        sample("b1", :boarding, "\u{feff}Bo  Ek\u{200e}", "Skua"),
        sample("b2", :boarding, "Bo Ek", "Tern"),
      ],
      [
        "PILOT  ABOARD  LATEST    PLACE  TIME",
        "Bo Ek  Tern    boarding         1970-01-01T00:00:00Z",
      ],
    )
  )
}

test "a Turkish name matches in either case" with scenarios {
  at_station(
    () => expect_board(
      [sample("i1", :boarding, "İPEK", "Işık"), sample("i2", :departure, "ipek", "IŞIK")],
      ["No pilot is aboard."],
    )
  )
}

test "a missing space or accent makes another name, and names are shown as typed" with scenarios {
  at_station(
    () => expect_board(
      [
        sample("a1", :boarding, "Ann", "Sea  Tern"),
        sample("a2", :departure, "Ann", "Sea\u{200b}Tern"),
        sample("s1", :boarding, "Åse", "Skua"),
        sample("s2", :departure, "Ase", "Skua"),
      ],
      [
        "PILOT  ABOARD     LATEST    PLACE  TIME",
        "Ann    Sea  Tern  boarding         1970-01-01T00:00:00Z",
        "Åse    Skua       boarding         1970-01-01T00:00:00Z",
      ],
    )
  )
}

test "an earlier job that's typed up later moves nobody, and a departure can be typed first"
    with scenarios {
  at_station(() => expect_board(typed_up_ashore() + [bo_boards_gull()], [
    "PILOT  ABOARD  LATEST    PLACE  TIME",
    "Ann    Tern    boarding         2025-03-04T05:00:00Z",
    "Cy     Puffin  berthing  B4     2025-03-04T04:20:00Z",
  ]))
}

// Di's berthing was recorded by a clock that had been set back. Ed's and Flo's times are ties.
fn with_odd_times() -> List<movements.Record> {
  var records: List<movements.Record> = [
    timed(sample("d1", :boarding, "Di", "Skua"), "05:00"),
    timed(sample("d2", :berthing, "di", "Skua"), "04:00"),
    timed(sample("d3", :departure, "Di", "Skua"), "05:05", at: "04:30"),
    timed(sample("e1", :boarding, "Ed", "Tern"), "05:10:00.750"),
    timed(sample("e2", :departure, "Ed", "Tern"), "05:12", at: "05:10"),
    timed(sample("f2", :departure, "Flo", "Gull"), "05:20", at: "05:15"),
    timed(sample("f1", :boarding, "Flo", "Gull"), "05:21", at: "05:15"),
  ]

  records[1].movement.place = "B1"
  records
}

test "the log's order decides a tie, and after the clock was set back" with scenarios {
  at_station(() => expect_board(with_odd_times(), [
    "PILOT  ABOARD  LATEST    PLACE  TIME",
    "di     Skua    berthing  B1     2025-03-04T04:00:00Z",
    "Flo    Gull    boarding         2025-03-04T05:15:00Z",
  ]))
}

test "aboard looks back to any time, which counts as part of the past" with scenarios {
  at_station(() => {
    write_file("log", framed(typed_up_ashore() + [bo_boards_gull()]))
    expect run_command("aboard log --at 2025-03-04T04:40+01:00") == CommandResult {
      stdout: """
        PILOT  ABOARD  LATEST    PLACE  TIME
        Bo     Gull    boarding         2025-03-04T03:00:00Z
        Cy     Puffin  boarding         2025-03-04T03:40:00Z

        """,
    }

    expect rows_at("03:39:59") == ["Ann Skua", "Bo Gull"]
    expect run_command("aboard log --at 0000-01-01T00:00+01:00").stdout == "No pilot is aboard.\n"
    expect run_command("aboard log --at 9999-12-31T23:59-03:30") == run_command("aboard log")
    expect run_command("aboard log --at 2025-03-04T03:10") == refusal("--at {not_a_time}")
  })
}

test "looking back goes by a movement's own second, and a later one has no effect" with scenarios {
  at_station(() => {
    write_file("log", framed(with_odd_times()[..4]))
    expect rows_at("04:00") == ["di Skua"]
    expect rows_at("04:30").is_empty()
    expect rows_at("05:00") == ["di Skua"]
    expect rows_at("05:10") == ["di Skua", "Ed Tern"]
  })
}

type Pilot = ann | bo | cy
type Ship = skua | tern
data Written { kind: Kind, pilot: Pilot, ship: Ship, fate: Fate }
type Shift = List<Written> where it.size <= 12

test "aboard and the live view print the pilots who are aboard, and no others" (shift: Shift)
    with scenarios {
  at_station(() => {
    var log = List<u8>(), ships: [Ship?; 3] = [none, none, none]
    write_file("log", log)
    view = start_command("watch log")
    for number, Written { kind, pilot, ship, fate } in shift {
      match fate {
        :torn | :damaged => {}
        :whole if kind != :departure => ships[Int(pilot)] = ship
        :whole => if ships[Int(pilot)] == ship { ships[Int(pilot)] = none }
      }

      log.append(fate.bytes_of(sample("m{number}", kind, pilot.name, ship.name)))
      write_file("log", log)
      wait(2s)

      expected = Pilot.all.filter_map(each => ships[Int(each)].map(on => "{each.name} {on.name}"))
      expect rows_in(run_command("aboard log").stdout) == expected
      expect rows_in(view.stdout()) == expected
    }
  })
}

test "the live view follows a stall, a kill, a retry and a restore" with scenarios {
  at_station(() => {
    var terminal = Emulator.watching_the_log()
    expect terminal.shows_soon("CAN'T READ \"log\": no such file or folder")

    _ = run_command("add log boarding --id b1 --pilot Bo --ship Tern")
    expect terminal.shows_soon("Bo     Tern", 2s)
    backup = log_text()

    slow = start_slow_writer("a1")
    expect terminal.shows_soon("a record is being written at byte {backup.size}", 2s)
    expect terminal.text().contains("1 movement, 0 fragments")

    slow.signal(:kill)
    expect terminal.shows_soon("fragment at byte {backup.size}")
    expect not terminal.text().contains("being written") and not terminal.text().contains("Ann")

    _ = run_command(boarding("a1"))
    expect terminal.shows_soon("Ann    Skua")
    _ = run_command("add log departure --id b2 --pilot Bo --ship Tern")
    expect terminal.shows_soon("3 movements, 1 fragment")
    expect not terminal.text().contains("Bo     Tern")

    write_file("log", backup)
    expect terminal.shows_soon("1 movement, 0 fragments", 2s)
    expect terminal.text().contains("Bo     Tern") and not terminal.text().contains("Ann")
  })
}

test "off a terminal, the live view prints each entry once, and the board when it changes"
    with scenarios {
  at_station(() => {
    write_file("log", "")
    view = start_command("watch log")
    wait(1s)
    write_file("log", concat(["junk", sample("a").framed()]))
    wait(1m)
    expect view.stdout() == """
      reading the log from its start

      No pilot is aboard.

      DAMAGE at byte 0 (4 bytes): not a readable record
      1970-01-01T00:00:00Z\ta\tboarding\tAnn\tSkua\t\t\t1970-01-01T00:00:00Z

      PILOT  ABOARD  LATEST    PLACE  TIME
      Ann    Skua    boarding         1970-01-01T00:00:00Z


      """
  })
}

test "the live view loses nothing from a backup that's copied back in parts" with scenarios {
  at_station(() => {
    write_file("log", "")
    var terminal = Emulator.watching_the_log()
    backup = framed([sample("a"), sample("b", pilot: "Bo", ship: "Tern")])
    write_file("log", backup[..200])
    wait(2s)
    write_file("log", backup)
    wait(2s)
    expect terminal.text().contains("2 movements, 0 fragments, 0 damaged stretches")
    expect terminal.text().contains("Bo     Tern")
  })
}

test "the live view notices a restore that only mends an early record" with scenarios {
  at_station(() => {
    later = List.filled_by(100, number => sample("a{number}"))
    backup = framed([sample("b", pilot: "Bo", ship: "Tern")] + later)
    var damaged = copy backup
    damaged[30] ^= 1
    write_file("log", damaged)
    var terminal = Emulator.watching_the_log()
    expect terminal.shows_soon("DAMAGE at byte 0", 2s)

    main_host().run_function(() => io.open_to_write("log").write_at(0, backup))
    expect terminal.shows_soon("101 movements, 0 fragments, 0 damaged stretches", 2s)
    expect terminal.text().contains("Bo     Tern")
  })
}

test "a narrow terminal shows that a name is cut, and all of it once it's widened" with scenarios {
  at_station(() => {
    write_file("log", sample("a", ship: "Nordic Star").framed())
    var terminal = Emulator.watching_the_log()
    terminal.resize(12)
    expect terminal.shows_soon("Ann    Nord…", 2s)
    terminal.resize(80)
    expect terminal.shows_soon("Ann    Nordic Star", 2s)
  })
}

fn lines_at(edit terminal: Emulator, columns: Int) -> List<Text> {
  terminal.resize(columns)
  terminal.text_after(2s).trim_end().lines().map(line => copy line)
}

type Columns = Int where 1 <= it <= 120

test "at any width, each line of the live view is whole if it fits, and else marked as cut" (
  widths: [Columns; 3],
) with scenarios {
  at_station(() => {
    write_file("log", concat([sample("a", pilot: "Åsa", ship: "海王丸").framed(), "junk"]))
    var terminal = Emulator.watching_the_log()
    whole = lines_at(edit terminal, emulator.widest)

    for columns in widths {
      lines = lines_at(edit terminal, columns)
      expect lines.size == whole.size
      for i, line in lines {
        expect unicode.display_width(line) <= columns
        if unicode.display_width(whole[i]) <= columns {
          expect line == whole[i]
        } else {
          expect line.strip_suffix("…") is some(kept) and whole[i].starts_with(kept)
        }
      }
    }
  })
}

fn watch_boardings(count: Size) -> Emulator {
  pilots: [Str] = ["Ann", "Bo", "Cy"]
  write_file("log", framed(List.filled_by(count, i => sample("m{i}", pilot: pilots[i % 3]))))
  Emulator.watching_the_log()
}

test "the live view comes back after four presses of Enter, or clear" with scenarios {
  at_station(() => {
    var terminal = watch_boardings(30)
    whole = terminal.text_after(1500ms)
    expect whole.starts_with("Harbor log: 30 movements") and whole.contains("Ann    Skua")

    terminal.send(each("\r\n\r\n\r\n\r\n", "\u{1b}[H\u{1b}[2J$ fg\r\n"))
    expect not terminal.text_after(0s).contains("Ann    Skua")
    expect terminal.text_after(2s) == whole
  })
}

table Disturbance | output: Str {
  enter           | "\r\n"
  typing          | "ls -l harbor.log"
  message         | "\r\nBroadcast message:\r\n\tthe launch is late\r\n\r\n"
  clear           | "\u{1b}[H\u{1b}[2J"
  reset           | "\u{1b}c"
  scroll_back     | "\u{1b}[H\u{1b}M"
  top_right       | "\u{1b}[1;78H###"
  bottom_right    | "\u{1b}[24;78H###"
  other_screen    | "\u{1b}[?1049h"
  hidden_text     | "\u{1b}[8;41m"
  line_drawing    | "\u{1b}(0"
  shifted_out     | "\u{1b})0\u{e}"
  scroll_region   | "\u{1b}[5;9r\u{1b}[?6h"
  insert_mode     | "\u{1b}[4h"
  half_a_sequence | "\u{1b}[3"
}

test "whatever disturbs the screen, and whenever, all of the view is back in two seconds" (
  disturbances: [Disturbance; 4],
  is_full: Bool,
  has_slow_writer: Bool,
  delay: u8,
) with scenarios {
  at_station(() => {
    var terminal = watch_boardings(if is_full { 30 } else { 2 })
    if has_slow_writer { _ = start_slow_writer("late") }
    _ = terminal.text_after(3s + Int(delay) * 10ms)
    whole = terminal.pane.frame(0).runs()
    for disturbance in disturbances { terminal.send(disturbance.output) }
    _ = terminal.text_after(2s)
    expect terminal.pane.frame(0).runs() == whole
  })
}

test "a quiet view never changes on the screen, even between two bytes" with scenarios {
  at_station(() => {
    // Some lines reach the last column, and with 30 movements, the last row.
    records = List.filled_by(each(2, 30), i => sample("m{i}", ship: "Skua".repeat(1 + i % 2 * 30)))
    write_file("log", framed(records))
    var terminal = Emulator.watching_the_log()
    whole = terminal.text_after(1500ms)
    expect whole.contains("…")

    wait(3s)
    for byte in terminal.take_output() {
      terminal.send([byte])
      expect terminal.pane.frame(0).text() == whole
    }
  })
}

test "once the view has ended, the terminal goes on from its last line, and wraps" with scenarios {
  at_station(() => {
    var terminal = watch_boardings(2)
    shown = terminal.text_after(3500ms)
    terminal.view.signal(each(:int, :term, :kill))
    expect terminal.text_after(2s) == shown and terminal.pane.frame(0).cursor is not none

    terminal.send("\r\n{"x".repeat(81)}")
    expect terminal.text_after(0s).trim_end() == "{shown.trim_end()}\n{"x".repeat(80)}\nx"
  })
}
