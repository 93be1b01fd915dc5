// An emulated terminal, which shows the live view and whatever else is sent to it.
import extra/tui
import server/scenarios { HostProcess, start_command, wait }

const rows = 24

pub const widest = 500

pub type Emulator {
  pub readonly view: HostProcess,
  pub readonly pane: tui.Pane = tui.Pane.new(80, rows, 0),
  seen: Size = 0,  // how much of the view's output has been taken
}

pub fn Emulator.watching_the_log() -> Emulator {
  Emulator { view: start_command("watch log", has_terminal: true) }
}

// Returns what the view has printed since the last call, without showing it.
pub fn Emulator.take_output(edit self) -> List<u8> {
  output = @view.terminal_output()
  copy output.bytes[replace(edit @seen, output.size)..]
}

pub fn Emulator.send(edit self, bytes: [u8]) { _ = @pane.push(bytes) }

// What's on the screen, once it shows all that the view has printed.
pub fn Emulator.text(edit self) -> Text {
  @send(@take_output())
  @pane.frame(0).text()
}

pub fn Emulator.text_after(edit self, time: Duration) -> Text {
  wait(time)
  @text()
}

pub fn Emulator.shows_soon(edit self, text: Str, time: Duration = 200ms) -> Bool {
  scenarios.becomes_true(time, () => @text().contains(text))
}

// Tells the view that it has this many columns. What it really gets is a blank screen of the widest
// size, so that a line that's too long shows as that, and isn't cut off.
pub fn Emulator.resize(edit self, columns: Int) {
  _ = @take_output()
  @pane = tui.Pane.new(widest, rows, 0)
  @view.resize(columns, rows)
}
