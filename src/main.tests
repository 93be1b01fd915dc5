// These tests run the real main on a simulated machine.
import unicode
import server/scenarios { main_host, run_command, start_command, wait, write_file }
import ./samples { framed, sample }
import ./scenes/emulator { Emulator }
import ./scenes/station { at_station, boarding, log_text, start_slow_writer }

test "the live view follows a stall, a kill, a retry and a restore" with scenarios {
  at_station(() => {
    var terminal = Emulator.watching_the_log()
    expect terminal.shows_soon("CAN'T READ \"log\": no such file or folder")

    _ = run_command("add log boarding --id b1 --pilot Bo --ship Tern")
    expect terminal.shows_soon("Bo     Tern", 2s)
    backup = log_text()

    slow = start_slow_writer("a1")
    expect terminal.shows_soon("a record is being written at byte {backup.size}", 2s)
    expect terminal.text().contains("1 movement, 0 fragments")

    slow.signal(:kill)
    expect terminal.shows_soon("fragment at byte {backup.size}")
    expect not terminal.text().contains("being written") and not terminal.text().contains("Ann")

    _ = run_command(boarding("a1"))
    expect terminal.shows_soon("Ann    Skua")
    _ = run_command("add log departure --id b2 --pilot Bo --ship Tern")
    expect terminal.shows_soon("3 movements, 1 fragment")
    expect not terminal.text().contains("Bo     Tern")

    write_file("log", backup)
    expect terminal.shows_soon("1 movement, 0 fragments", 2s)
    expect terminal.text().contains("Bo     Tern") and not terminal.text().contains("Ann")
  })
}

test "off a terminal, the live view prints each entry once, and the board when it changes"
    with scenarios {
  at_station(() => {
    write_file("log", "")
    view = start_command("watch log")
    wait(1s)
    write_file("log", concat(["junk", sample("a").framed()]))
    wait(1m)
    expect view.stdout() == """
      reading the log from its start

      No pilot is aboard.

      DAMAGE at byte 0 (4 bytes): not a readable record
      1970-01-01T00:00:00Z\ta\tboarding\tAnn\tSkua\t\t\t1970-01-01T00:00:00Z

      PILOT  ABOARD  LATEST    PLACE  TIME
      Ann    Skua    boarding         1970-01-01T00:00:00Z


      """
  })
}

test "the live view loses nothing from a backup that's copied back in parts" with scenarios {
  at_station(() => {
    write_file("log", "")
    var terminal = Emulator.watching_the_log()
    backup = framed([sample("a"), sample("b", pilot: "Bo", ship: "Tern")])
    write_file("log", backup[..200])
    wait(2s)
    write_file("log", backup)
    wait(2s)
    expect terminal.text().contains("2 movements, 0 fragments, 0 damaged stretches")
    expect terminal.text().contains("Bo     Tern")
  })
}

test "the live view notices a restore that only mends an early record" with scenarios {
  at_station(() => {
    later = List.filled_by(100, number => sample("a{number}"))
    backup = framed([sample("b", pilot: "Bo", ship: "Tern")] + later)
    var damaged = copy backup
    damaged[30] ^= 1
    write_file("log", damaged)
    var terminal = Emulator.watching_the_log()
    expect terminal.shows_soon("DAMAGE at byte 0", 2s)

    main_host().run_function(() => io.open_to_write("log").write_at(0, backup))
    expect terminal.shows_soon("101 movements, 0 fragments, 0 damaged stretches", 2s)
    expect terminal.text().contains("Bo     Tern")
  })
}

test "a narrow terminal shows that a name is cut, and all of it once it's widened" with scenarios {
  at_station(() => {
    write_file("log", sample("a", ship: "Nordic Star").framed())
    var terminal = Emulator.watching_the_log()
    terminal.resize(12)
    expect terminal.shows_soon("Ann    Nord…", 2s)
    terminal.resize(80)
    expect terminal.shows_soon("Ann    Nordic Star", 2s)
  })
}

fn lines_at(edit terminal: Emulator, columns: Int) -> List<Text> {
  terminal.resize(columns)
  terminal.text_after(2s).trim_end().lines().map(line => copy line)
}

type Columns = Int where 1 <= it <= 120

test "at any width, each line of the live view is whole if it fits, and else marked as cut" (
  widths: [Columns; 3],
) with scenarios {
  at_station(() => {
    write_file("log", concat([sample("a", pilot: "Åsa", ship: "海王丸").framed(), "junk"]))
    var terminal = Emulator.watching_the_log()
    whole = lines_at(edit terminal, emulator.widest)

    for columns in widths {
      lines = lines_at(edit terminal, columns)
      expect lines.size == whole.size
      for i, line in lines {
        expect unicode.display_width(line) <= columns
        if unicode.display_width(whole[i]) <= columns {
          expect line == whole[i]
        } else {
          expect line.strip_suffix("…") is some(kept) and whole[i].starts_with(kept)
        }
      }
    }
  })
}

fn watch_boardings(count: Size) -> Emulator {
  pilots: [Str] = ["Ann", "Bo", "Cy"]
  write_file("log", framed(List.filled_by(count, i => sample("m{i}", pilot: pilots[i % 3]))))
  Emulator.watching_the_log()
}

test "the live view comes back after four presses of Enter, or clear" with scenarios {
  at_station(() => {
    var terminal = watch_boardings(30)
    whole = terminal.text_after(1500ms)
    expect whole.starts_with("Harbor log: 30 movements") and whole.contains("Ann    Skua")

    terminal.send(each("\r\n\r\n\r\n\r\n", "\u{1b}[H\u{1b}[2J$ fg\r\n"))
    expect not terminal.text_after(0s).contains("Ann    Skua")
    expect terminal.text_after(2s) == whole
  })
}

table Disturbance | output: Str {
  enter           | "\r\n"
  typing          | "ls -l harbor.log"
  message         | "\r\nBroadcast message:\r\n\tthe launch is late\r\n\r\n"
  clear           | "\u{1b}[H\u{1b}[2J"
  reset           | "\u{1b}c"
  scroll_back     | "\u{1b}[H\u{1b}M"
  top_right       | "\u{1b}[1;78H###"
  bottom_right    | "\u{1b}[24;78H###"
  other_screen    | "\u{1b}[?1049h"
  hidden_text     | "\u{1b}[8;41m"
  line_drawing    | "\u{1b}(0"
  shifted_out     | "\u{1b})0\u{e}"
  scroll_region   | "\u{1b}[5;9r\u{1b}[?6h"
  insert_mode     | "\u{1b}[4h"
  half_a_sequence | "\u{1b}[3"
}

test "whatever disturbs the screen, and whenever, all of the view is back in two seconds" (
  disturbances: [Disturbance; 4],
  is_full: Bool,
  has_slow_writer: Bool,
  delay: u8,
) with scenarios {
  at_station(() => {
    var terminal = watch_boardings(if is_full { 30 } else { 2 })
    if has_slow_writer { _ = start_slow_writer("late") }
    _ = terminal.text_after(3s + Int(delay) * 10ms)
    whole = terminal.pane.frame(0).runs()
    for disturbance in disturbances { terminal.send(disturbance.output) }
    _ = terminal.text_after(2s)
    expect terminal.pane.frame(0).runs() == whole
  })
}

test "a quiet view never changes on the screen, even between two bytes" with scenarios {
  at_station(() => {
    // Some lines reach the last column, and with 30 movements, the last row.
    records = List.filled_by(each(2, 30), i => sample("m{i}", ship: "Skua".repeat(1 + i % 2 * 30)))
    write_file("log", framed(records))
    var terminal = Emulator.watching_the_log()
    whole = terminal.text_after(1500ms)
    expect whole.contains("…")

    wait(3s)
    for byte in terminal.take_output() {
      terminal.send([byte])
      expect terminal.pane.frame(0).text() == whole
    }
  })
}

test "once the view has ended, the terminal goes on from its last line, and wraps" with scenarios {
  at_station(() => {
    var terminal = watch_boardings(2)
    shown = terminal.text_after(3500ms)
    terminal.view.signal(each(:int, :term, :kill))
    expect terminal.text_after(2s) == shown and terminal.pane.frame(0).cursor is not none

    terminal.send("\r\n{"x".repeat(81)}")
    expect terminal.text_after(0s).trim_end() == "{shown.trim_end()}\n{"x".repeat(80)}\nx"
  })
}
