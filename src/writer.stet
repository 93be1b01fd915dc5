// Adds movements to the log. Writers take turns by an flock on the log itself, which the kernel
// releases when its holder dies. A writer never repairs or removes what an earlier one left.
import io
import json
import tasks
import ./in_flight
import ./movements { Movement, Record }
import ./scan

pub data Receipt { position: Size, was_there: Bool }

// The log has another movement with this id.
pub data IdTaken { position: Size }

// Returns once the movement is on the disk, whether this call put it there or an earlier one did.
pub fn record(path: Path, movement: Movement, wait: Duration, dribble: Duration?) -> Receipt {
  // It succeeds only after a flush, and writes nothing after that flush.
  claim if succeeds { io.Appender.sync returned _ }
  claim before io.Appender.add(_, _) { not io.Appender.sync called }

  // It writes only if it has looked for the id during this turn, and not found it.
  claim io.open_appender.calls.size <= 1
  claim before io.Appender.add(_, _) { find(id: movement.id) returned none }

  // Readers can tell that it's alive before they can see its first byte.
  claim before io.Appender.add(_, _) { in_flight.mark returned _ }

  // If it didn't write the movement, it found that very one.
  claim if succeeds {
    io.Appender.add returned _
      or add_slowly returned _
      or any find(_, _, _) returned some(found) { found.movement == movement }
  }

  // The turn isn't `append_only`, so it takes back its own bytes if the disk refuses them. Bytes
  // whose flush failed would still read back, and a retry would confirm what isn't on the disk.
  var turn = io.open_appender(path, wait: wait)
  earlier = find(turn.file, turn.size, movement.id)
  position = earlier?.position else turn.size
  if earlier is some(found) {
    if found.movement != movement { fail IdTaken { position } }
  } else {
    in_flight.mark(turn.file, position)
    bytes = Record { recorded: Clock.now(), movement }.framed()
    if dribble is some(pause) { add_slowly(edit turn, bytes, pause) } else { turn.add(bytes) }
  }

  // A retry flushes too, since the first writer may have been killed before its own flush.
  turn.sync()
  Receipt { position, was_there: earlier is not none }
}

// One small write is over too soon for a kill to land in it, so a drill has its writers do this.
fn add_slowly(edit turn: io.Appender, bytes: [u8], pause: Duration) {
  claim if succeeds { turn.added == old turn.added + bytes }

  var written: Size = 0
  while written < bytes.size {
    end = min(bytes.size, written + 1 + Random.below(bytes.size / 2 + 1))
    turn.add(bytes[written..end])
    written = end
    if tasks.sleep(pause) is not :woke { fail turn.file.error(:canceled) }
  }
}

data Found { position: Size, movement: Movement }

fn find(file: io.File, size: Size, id: Str) -> Found? {
  // Others are waiting, so only the few pieces that may have the id are decoded.
  quoted = json.quote(id)
  var found: Found? = none, window_start: Size = 0
  while window_start < size {
    scan.Window { bytes, cuts } = scan.read_window(file, window_start, size)
    for i in 1..cuts.size {
      piece = bytes[cuts[i - 1]..cuts[i]]
      if movements.may_have_id(piece, quoted)
          and scan.examine(piece) is :record(record)
          and record.movement.id == id {
        found = Found { position: window_start + cuts[i - 1], movement: record.movement }
      }
    }

    window_start += cuts[cuts.size - 1]
  }

  found
}
