// The dispatcher's live view: when it looks at the log, and what it notices. live/ shows it.
import tasks
import unix
import ./in_flight { Extent }
import ./live/screen { Screen }
import ./live/transcript { Transcript }
import ./live/views { Display, View }
import ./lock_holder
import ./reader { Event, Follower }
import ./report

// The kernel reports writes, but not the end of a lock, so an unfinished record is polled.
const unfinished_interval = 50ms

// Looking even when nothing is written catches a log that's created or replaced, and a terminal
// that's resized or disturbed.
const idle_interval = 1s

// A disturbed screen has to be back within two seconds. It's only drawn at a look, and one that
// comes just before `redraw_after` leaves it for the next.
claim screen.redraw_after + max(idle_interval, unfinished_interval) < 2s

// An ordinary write is over too soon to be worth mentioning.
const mention_after = 1s

// Runs until the program is ended.
pub fn run(log: Path) {
  if Terminal.is_terminal(:output) {
    follow(log, Screen.new())
  } else {
    follow(log, Transcript.new())
  }
}

fn follow<D: Display>(log: Path, take display: D) {
  var lookout = Lookout {}
  watcher = if Watch.open() is :ok(opened) { some(opened) } else { none }
  while not tasks.is_canceled() {
    // The watch is renewed before each read, so that it's on the file that has the name now, and
    // no write falls between the two. Without one, the view is only later by an interval.
    is_watched = watcher is some(open) and Watch.add(open, log) is :ok(_)
    notice = lookout.look(log, event => display.show_event(event))
    display.show_view(lookout.view, notice)

    interval = if lookout.unfinished is none { idle_interval } else { unfinished_interval }
    if is_watched and watcher is some(open) {
      if tasks.limit_waits(interval, () => Watch.read(open)) is not :failed(_) { continue }
    }

    if tasks.sleep(interval) is not :woke { return }
  }
}

// All that's remembered of the log from one look to the next.
type Lookout {
  follower: Follower = Follower.new(),
  view: View = View.new(),
  unfinished: Unfinished? = none,
}

data Unfinished { position: Size, first_seen: MonotonicTime }

// Takes in what's new, and returns a notice of a slow writer or an unreadable log. That isn't a
// failure, since the log may come back.
fn Lookout.look(edit self, log: Path, visit: fn(Event)) -> Text? {
  extent = @follower.catch_up(log, event => {
    visit(event)
    @view.apply(event)
  }) catch e {
    @unfinished = none
    return "CAN'T READ {e}"
  }

  @track_unfinished(log, extent)
}

// Returns a notice once the same record has been unfinished for a while.
fn Lookout.track_unfinished(edit self, log: Path, extent: Extent) -> Text? {
  line = report.unfinished(extent) else {
    @unfinished = none
    return none
  }

  now = Clock.monotonic()
  if @unfinished is some(earlier) and earlier.position == extent.settled {
    if now - earlier.first_seen < mention_after { return none }
    return if lock_holder.process_id(log) is some(id) { "{line}, by process {id}" } else { line }
  }

  @unfinished = Unfinished { position: extent.settled, first_seen: now }
  none
}
