// How the live view is drawn on a terminal.
import unicode
import server/scenarios { wait, write_file }
import ../samples { framed, sample }
import ./emulator { Emulator }
import ./station { at_station, start_slow_writer }

with scenarios

fn watch_boardings(count: Size) -> Emulator {
  pilots: [Str] = ["Ann", "Bo", "Cy"]
  write_file("log", framed(List.filled_by(count, i => sample("m{i}", pilot: pilots[i % 3]))))
  Emulator.watching_the_log()
}

fn lines_at(edit terminal: Emulator, columns: Int) -> List<Text> {
  terminal.resize(columns)
  terminal.text_after(2s).trim_end().lines().map(line => copy line)
}

test "a narrow terminal shows that a name is cut, and all of it once it's widened" {
  at_station(() => {
    write_file("log", sample("a", ship: "Nordic Star").framed())
    var terminal = Emulator.watching_the_log()
    terminal.resize(12)
    expect terminal.shows_soon("Ann    Nord…", 2s)
    terminal.resize(80)
    expect terminal.shows_soon("Ann    Nordic Star", 2s)
  })
}

type Columns = Int where 1 <= it <= 120

test "at any width, each line of the live view is whole if it fits, and else marked as cut" (
  widths: [Columns; 3],
) {
  at_station(() => {
    write_file("log", concat([sample("a", pilot: "Åsa", ship: "海王丸").framed(), "junk"]))
    var terminal = Emulator.watching_the_log()
    whole = lines_at(edit terminal, emulator.widest)

    for columns in widths {
      lines = lines_at(edit terminal, columns)
      expect lines.size == whole.size
      for i, line in lines {
        expect unicode.display_width(line) <= columns
        if unicode.display_width(whole[i]) <= columns {
          expect line == whole[i]
        } else {
          expect line.strip_suffix("…") is some(kept) and whole[i].starts_with(kept)
        }
      }
    }
  })
}

test "the live view comes back after four presses of Enter, or clear" {
  at_station(() => {
    var terminal = watch_boardings(30)
    whole = terminal.text_after(1500ms)
    expect whole.starts_with("Harbor log: 30 movements") and whole.contains("Ann    Skua")

    terminal.send(each("\r\n\r\n\r\n\r\n", "\u{1b}[H\u{1b}[2J$ fg\r\n"))
    expect not terminal.text_after(0s).contains("Ann    Skua")
    expect terminal.text_after(2s) == whole
  })
}

table Disturbance | output: Str {
  enter           | "\r\n"
  typing          | "ls -l harbor.log"
  message         | "\r\nBroadcast message:\r\n\tthe launch is late\r\n\r\n"
  clear           | "\u{1b}[H\u{1b}[2J"
  reset           | "\u{1b}c"
  scroll_back     | "\u{1b}[H\u{1b}M"
  top_right       | "\u{1b}[1;78H###"
  bottom_right    | "\u{1b}[24;78H###"
  other_screen    | "\u{1b}[?1049h"
  hidden_text     | "\u{1b}[8;41m"
  line_drawing    | "\u{1b}(0"
  shifted_out     | "\u{1b})0\u{e}"
  scroll_region   | "\u{1b}[5;9r\u{1b}[?6h"
  insert_mode     | "\u{1b}[4h"
  half_a_sequence | "\u{1b}[3"
}

test "whatever disturbs the screen, and whenever, all of the view is back in two seconds" (
  disturbances: [Disturbance; 4],
  is_full: Bool,
  has_slow_writer: Bool,
  delay: u8,
) {
  at_station(() => {
    var terminal = watch_boardings(if is_full { 30 } else { 2 })
    if has_slow_writer { _ = start_slow_writer("late") }
    _ = terminal.text_after(3s + Int(delay) * 10ms)
    whole = terminal.pane.frame(0).runs()
    for disturbance in disturbances { terminal.send(disturbance.output) }
    _ = terminal.text_after(2s)
    expect terminal.pane.frame(0).runs() == whole
  })
}

test "a quiet view never changes on the screen, even between two bytes" {
  at_station(() => {
    // Some lines reach the last column, and with 30 movements, the last row.
    records = List.filled_by(each(2, 30), i => sample("m{i}", ship: "Skua".repeat(1 + i % 2 * 30)))
    write_file("log", framed(records))
    var terminal = Emulator.watching_the_log()
    whole = terminal.text_after(1500ms)
    expect whole.contains("…")

    wait(3s)
    for byte in terminal.take_output() {
      terminal.send([byte])
      expect terminal.pane.frame(0).text() == whole
    }
  })
}

test "once the view has ended, the terminal goes on from its last line, and wraps" {
  at_station(() => {
    var terminal = watch_boardings(2)
    shown = terminal.text_after(3500ms)
    terminal.view.signal(each(:int, :term, :kill))
    expect terminal.text_after(2s) == shown and terminal.pane.frame(0).cursor is not none

    terminal.send("\r\n{"x".repeat(81)}")
    expect terminal.text_after(0s).trim_end() == "{shown.trim_end()}\n{"x".repeat(80)}\nx"
  })
}
