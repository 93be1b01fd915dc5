// Adds movements to the log. Writers take turns by an flock on the log itself, which the kernel
// releases when its holder dies. A writer never repairs or removes what an earlier one left.
import file_details
import io
import json
import tasks
import ./in_flight
import ./movements { Movement, Record, UntimedMovement }
import ./new_movements { NewMovement, When }
import ./pieces
import ./scan

pub data Receipt { position: Size, was_there: Bool }

// The log has another movement with this id.
pub data IdTaken { position: Size }

// The movement is new, and its time is later than the clock's.
pub data InTheFuture { now: Moment }

// Whether the record is of this movement, with the time that it was given, if any.
spec fn is_record_of(saved: Record, movement: NewMovement) -> Bool {
  Movement { id, kind, pilot, ship, place, remark, at } = saved.movement
  movement.what == UntimedMovement { id, kind, pilot, ship, place, remark }
    and match movement.when {
      :not_given => at is none
      :at(given) => at == given
      :ago(span) =>
        at is some(time) and saved.recorded.seconds() - time.moment().seconds() == span.minutes * 60
    }
}

// Returns once the movement is on the disk, whether this call put it there or an earlier one did.
pub fn record(path: Path, movement: NewMovement, wait: Duration, dribble: Duration?) -> Receipt {
  proved require movement.is_legible()

  // It succeeds only after a flush, and writes nothing after that flush.
  claim if succeeds { io.Appender.sync returned _ }
  claim before io.Appender.add(_, _) { not io.Appender.sync called }

  // It neither cuts the log nor writes over it, and lets go of no lock early.
  claim never uses files except [
    files.read,
    io.open_appender,
    io.Appender.add,
    io.Appender.sync,
    io.sync_parent,
    in_flight.mark,
  ]

  // It writes only if it has looked for the id during this turn, and not found it.
  claim io.open_appender.calls.size <= 1
  claim before io.Appender.add(_, _) { find(id: movement.what.id) returned none }

  // The search is of the whole log, as it is during this turn.
  claim before find(file, size, _) {
    any io.open_appender(opened) returned turn {
      opened == path and file.name == turn.file.name and size == turn.size
    }
  }

  // It waits for other writers no longer than it was told to.
  claim before io.open_appender(_, _, limit) { limit == wait }

  // Readers can tell that it's alive before they can see its first byte.
  claim before io.Appender.add(_, _) {
    any io.open_appender returned turn {
      any in_flight.mark(file, position) returned _ {
        file.name == turn.file.name and position == turn.size
      }
    }
  }

  // What it flushes is one frame of this movement if the search found nothing, and else no more.
  claim before io.Appender.sync(turn) {
    (find returned some(_) and turn.added.is_empty())
      or any Record.framed(written) returned bytes {
        is_record_of(written, movement) and turn.added == bytes
      }
  }

  // What it writes didn't happen after it was recorded.
  claim before Record.framed(written) { written.time() <= written.recorded }

  // With `ago`, the two times that a reader is shown differ by just that, to the second.
  claim before Record.framed(written) {
    if movement.when is :ago(span) {
      written.recorded.round_down(1s) - written.time() == span.minutes * 1m
    }
  }

  // If it didn't write the movement, it found that very one.
  claim if succeeds {
    io.Appender.add returned _
      or add_slowly returned _
      or any find(_, _, _) returned some(found) { is_record_of(found.record, movement) }
  }

  // However late a retry comes, it isn't refused for the record that an earlier try wrote.
  claim if fails IdTaken(_) {
    any find(_, _, _) returned some(found) { not is_record_of(found.record, movement) }
  }

  // A turn would create the log, which a movement that's refused shouldn't.
  if movement.when is :at(_) and not io.exists(path) {
    refuse_if_future(movement.when, Clock.now())
  }

  // The turn isn't `append_only`, so it takes back its own bytes if the disk refuses them. Bytes
  // whose flush failed would still read back, and a retry would confirm what isn't on the disk.
  var turn = io.open_appender(path, wait: wait)
  sync_name_behind_link(path)
  earlier = find(turn.file, turn.size, movement.what.id)
  position = earlier?.position else turn.size
  if earlier is some(found) {
    // A retry comes later than the first try, so its SPAN counts back from when that was recorded.
    if movement.recorded_at(found.record.recorded) != found.record { fail IdTaken { position } }
  } else {
    // Only a new movement is held to the clock, which may have been set back before a retry.
    now = Clock.now()
    refuse_if_future(movement.when, now)
    new_record = movement.recorded_at(now) else panic("the clock is outside the years 0 to 9999")
    bytes = new_record.framed()
    in_flight.mark(turn.file, position)
    if dribble is some(pause) { add_slowly(edit turn, bytes, pause) } else { turn.add(bytes) }
  }

  // A retry flushes too, since the first writer may have been killed before its own flush.
  turn.sync()
  Receipt { position, was_there: earlier is not none }
}

fn refuse_if_future(when: When, now: Moment) {
  if when is :at(time) and time.moment() > now { fail InTheFuture { now } }
}

// A turn flushes the folder that `path` is in. If that's a link, the log's own name is in another.
// Every writer does this, since the one that created the log may have been killed before it could.
fn sync_name_behind_link(path: Path) {
  target = file_details.resolve_link(path)
  if target.display() != path.display() { io.sync_parent(target) }
}

// One small write is over too soon for a kill to land in it, so a drill has its writers do this.
fn add_slowly(edit turn: io.Appender, bytes: [u8], pause: Duration) {
  claim if succeeds { turn.added == old turn.added + bytes }

  var written: Size = 0
  while written < bytes.size {
    end = min(bytes.size, written + 1 + Random.below(bytes.size / 2 + 1))
    turn.add(bytes[written..end])
    written = end
    if tasks.sleep(pause) is not :woke { fail turn.file.error(:canceled) }
  }
}

data Found { position: Size, record: Record }

// Whether no record that begins before `position` has this id.
spec fn lacks_id(log: [u8], position: Int, id: Str) -> Bool {
  every start: Size, end: Size, record: Record {
    if start < position and scan.has_record(log, start, end, record) { record.movement.id != id }
  }
}

spec fn has_record_at(log: [u8], position: Int, record: Record) -> Bool {
  any end: Size { scan.has_record(log, position, end, record) }
}

// Whether this is a right answer to a search of the log as far as `position`.
spec fn answers(found: Found?, log: [u8], position: Int, id: Str) -> Bool {
  match found {
    some(it) => it.record.movement.id == id and has_record_at(log, it.position, it.record)
    none => lacks_id(log, position, id)
  }
}

fn find(file: io.File, size: Size, id: Str) -> Found? {
  // It finds a record with this id if a reader would list one, and otherwise nothing.
  claim never uses files except [files.read]
  claim every log: List<u8> {
    if succeeds and io.holds(file.name, log) and size == log.size { answers(result, log, size, id) }
  }

  quoted_id = json.quote(id)
  var found: Found? = none, start: Size = 0
  while start < size {
    invariant start <= size
    invariant every log: List<u8> {
      if io.holds(file.name, log) and size == log.size {
        pieces.is_boundary(log, start) and answers(found, log, start, id)
      }
    }

    scan.Window { bytes, cuts } = scan.read_window(file, start, size)
    for i in 1..cuts.size {
      invariant every log: List<u8> {
        if io.holds(file.name, log) and size == log.size {
          pieces.is_boundary(log, start + cuts[i - 1])
            and answers(found, log, start + cuts[i - 1], id)
        }
      }

      if scan.record_with_id(bytes[cuts[i - 1]..cuts[i]], id, quoted_id) is some(record) {
        found = Found { position: start + cuts[i - 1], record }
      }
    }

    start += cuts[cuts.size - 1]
  }

  found
}
