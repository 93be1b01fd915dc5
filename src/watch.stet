// The dispatcher's live view. It redraws a terminal, and prints a running account to anything else.
import io
import tasks
import unicode
import unix
import ./board { Board }
import ./in_flight { Extent }
import ./lock_holder
import ./reader { Event, Follower }
import ./report { Tally }
import ./scan { Entry }

// The kernel reports writes, but not the end of a lock, so an unfinished record is polled.
const unfinished_interval = 50ms

// This catches a log that's created or replaced, and a terminal that's resized.
const idle_interval = 1s

// Nothing says when the screen has been disturbed, so any look this long after a drawing redraws
// it.
const redraw_after = 500ms

// An ordinary write is over too soon to be worth mentioning.
const mention_after = 1s

const recent_count = 50

type View {
  pilots: Board = Board.new(),
  tally: Tally = Tally {},
  recent: Deque<Entry> = Deque(),
  latest_damage: Entry? = none,
}

fn View.apply(edit self, event: Event) {
  // The board has had every record since the log's start, and nothing else.
  claim @pilots.history == match event {
    :from_the_start => []
    :entry(Entry { finding: :record(record), .. }) => old @pilots.history + [record]
    :entry(_) => old @pilots.history
  }

  :entry(entry) = event else {
    self = View {}
    return
  }

  @tally.count(entry)
  if entry.finding is :record(record) { @pilots.apply(record) }
  if entry.finding is :damage { @latest_damage = entry }
  @recent.push_back(entry)
  if @recent.size > recent_count { _ = @recent.pop_front() }
}

// What matters most comes first, since a short terminal loses the end.
fn View.screen(self, notice: Text?, columns: Int, rows: Int) -> List<Text> {
  var lines: List<Text> = ["Harbor log: {@tally.summary()}"]
  if notice is some(text) { lines.push(text) }
  if @latest_damage is some(damage) { lines.push(report.line(damage)) }
  lines.push("")
  lines.append(report.board_lines(@pilots))
  if lines.size > rows and rows > 0 {
    hidden = lines.size - rows + 1
    lines.truncate(rows - 1)
    lines.push("({hidden} more lines don't fit)")
  }

  lines.append(["", "Newest first:"])
  for i in reverse 0..@recent.size { lines.push(report.line(@recent[i]).replace("\t", "  ")) }
  lines.truncate(max(rows, 1))
  lines.map(line => unicode.truncate(line, columns))
}

type Dispatcher {
  is_terminal: Bool,
  follower: Follower = Follower.new(),
  view: View = View {},
  unfinished: Unfinished? = none,
  notice: Text? = none,
  shown: List<Text> = [],  // the last screen, or off a terminal the last board
  drawn_at: MonotonicTime,
}

data Unfinished { position: Size, first_seen: MonotonicTime }

// Runs until the program is ended. A log that's missing or unreadable may come back, so that's
// only shown.
pub fn run(log: Path) {
  var dispatcher = Dispatcher {
    is_terminal: Terminal.is_terminal(:output),
    drawn_at: Clock.monotonic(),
  }

  watcher = if Watch.open() is :ok(opened) { some(opened) } else { none }
  while not tasks.is_canceled() {
    // The watch is renewed before each read, so that it's on the file that has the name now, and
    // no write falls between the two. Without one, the view is only later by an interval.
    is_watched = watcher is some(open) and Watch.add(open, log) is :ok(_)
    dispatcher.refresh(log)

    interval = if dispatcher.unfinished is none { idle_interval } else { unfinished_interval }
    if is_watched and watcher is some(open) {
      if tasks.limit_waits(interval, () => Watch.read(open)) is not :failed(_) { continue }
    }

    if tasks.sleep(interval) is not :woke { return }
  }
}

fn Dispatcher.refresh(edit self, log: Path) {
  notice = @read(log) catch e {
    @unfinished = none
    "CAN'T READ {e}"
  }

  if @is_terminal {
    (columns, rows) = match Terminal.size(:output) {
      :ok(width, height) if width > 0 and height > 0 => (width, height)
      else => (80, 24)
    }

    screen = @view.screen(notice, columns, rows)
    now = Clock.monotonic()
    if screen != @shown or now - @drawn_at >= redraw_after {
      draw(screen, columns, rows)
      @drawn_at = now
    }

    @shown = screen
  } else {
    if notice != @notice and notice is some(text) { Console.print(text) }
    lines = report.board_lines(@view.pilots)
    if lines != @shown { Console.print("\n{lines.join("\n")}\n") }
    @shown = lines
  }

  @notice = notice
}

// Takes in what's new, and returns a notice if a writer is slow.
fn Dispatcher.read(edit self, log: Path) -> Text? {
  extent = @follower.catch_up(log, event => {
    if not @is_terminal {
      match event {
        :from_the_start => Console.print("reading the log from its start")
        :entry(entry) => Console.print(report.line(entry))
      }
    }

    @view.apply(event)
  })

  line = report.unfinished(extent) else {
    @unfinished = none
    return none
  }

  now = Clock.monotonic()
  if @unfinished is some(earlier) and earlier.position == extent.settled {
    if now - earlier.first_seen < mention_after { return none }
    return if lock_holder.process_id(log) is some(id) { "{line}, by process {id}" } else { line }
  }

  @unfinished = Unfinished { position: extent.settled, first_seen: now }
  none
}

// Undoes any colors, line-drawing characters or scrolling region that other output has left on.
const plain_modes = "\u{1b}[m\u{1b}(B\u{f}\u{1b}[r"

// Each line is written over what's there, and only the rest is erased, so that drawing the same
// lines again doesn't flicker.
//
// Wrapping is off while it draws, in case the terminal makes a line wider than it was measured. It
// leaves no mode of its own on, so there's nothing to restore when the program is killed.
fn draw(lines: [Text], columns: Int, rows: Int) {
  var output = "\u{1b}[?7l{plain_modes}"
  if lines.size < rows { output.add("\u{1b}[{lines.size + 1};1H\u{1b}[J") }
  for row, line in lines {
    output.add("\u{1b}[{row + 1};1H{line}")

    // After a full line, the cursor is still on its last character, which this would erase.
    if unicode.display_width(line) < columns { output.add("\u{1b}[K") }
  }

  io.write_stdout("{output}\u{1b}[?7h")
}
