// The live view on a terminal, where it's drawn over itself.
import io
import unicode
import unix
import ../reader { Event }
import ../report
import ./views { Display, View }

// Nothing says when the screen has been disturbed, so any look this long after a drawing redraws
// it.
pub const redraw_after = 500ms

pub type Screen { drawn: List<Text> = [], drawn_at: MonotonicTime }

pub fn Screen.new() -> Screen { Screen { drawn_at: Clock.monotonic() } }

pub Screen is Display {
  fn show_event(edit self, _event: Event) {}

  fn show_view(edit self, view: View, notice: Text?) {
    (columns, rows) = match Terminal.size(:output) {
      :ok(width, height) if width > 0 and height > 0 => (width, height)
      else => (80, 24)
    }

    lines = lay_out(view, notice, columns, rows)
    now = Clock.monotonic()
    if lines != @drawn or now - @drawn_at >= redraw_after {
      draw(lines, columns, rows)
      self = Screen { drawn: lines, drawn_at: now }
    }
  }
}

// What matters most comes first, since a short terminal loses the end.
fn lay_out(view: View, notice: Text?, columns: Int, rows: Int) -> List<Text> {
  var lines: List<Text> = ["Harbor log: {view.tally.summary()}"]
  if notice is some(text) { lines.push(text) }
  if view.latest_damage is some(damage) { lines.push(report.line(damage)) }
  lines.push("")
  lines.append(report.board_lines(view.pilots))
  if lines.size > rows and rows > 0 {
    hidden = lines.size - rows + 1
    lines.truncate(rows - 1)
    lines.push("({hidden} more lines don't fit)")
  }

  lines.append(["", "Newest first:"])
  for i in reverse 0..view.recent.size {
    lines.push(report.line(view.recent[i]).replace("\t", "  "))
  }

  lines.truncate(max(rows, 1))
  lines.map(line => unicode.truncate(line, columns))
}

// Undoes any colors, line-drawing characters or scrolling region that other output has left on.
const plain_modes = "\u{1b}[m\u{1b}(B\u{f}\u{1b}[r"

// Each line is written over what's there, and only the rest is erased, so that drawing the same
// lines again doesn't flicker.
//
// Wrapping is off while it draws, in case the terminal makes a line wider than it was measured. It
// leaves no mode of its own on, so there's nothing to restore when the program is killed.
fn draw(lines: [Text], columns: Int, rows: Int) {
  var output = "\u{1b}[?7l{plain_modes}"
  if lines.size < rows { output.add("\u{1b}[{lines.size + 1};1H\u{1b}[J") }
  for row, line in lines {
    output.add("\u{1b}[{row + 1};1H{line}")

    // After a full line, the cursor is still on its last character, which this would erase.
    if unicode.display_width(line) < columns { output.add("\u{1b}[K") }
  }

  io.write_stdout("{output}\u{1b}[?7h")
}
