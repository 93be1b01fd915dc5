// Adds movements to the log. Writers take turns by an flock on the log itself, which the kernel
// releases when its holder dies. A writer never repairs or removes what an earlier one left.
import io
import json
import ./movements { Movement, Record }
import ./scan

pub data Receipt { position: Size, was_there: Bool }

// The log has another movement with this id.
pub data IdTaken { position: Size }

// Returns once the movement is on the disk, whether this call put it there or an earlier one did.
pub fn record(path: Path, movement: Movement, wait: Duration) -> Receipt {
  // It succeeds only after a flush, and writes nothing after that flush.
  claim if succeeds { io.Appender.sync returned _ }
  claim before io.Appender.add(_, _) { not io.Appender.sync called }

  // It writes only if it has looked for the id during this turn, and not found it.
  claim io.open_appender.calls.size <= 1
  claim before io.Appender.add(_, _) { find(id: movement.id) returned none }

  // If it didn't write the movement, it found that very one.
  claim if succeeds {
    io.Appender.add returned _
      or any find(_, _, _) returned some(found) { found.movement == movement }
  }

  // The turn isn't `append_only`, so it takes back its own bytes if the disk refuses them. Bytes
  // whose flush failed would still read back, and a retry would confirm what isn't on the disk.
  var turn = io.open_appender(path, wait: wait)
  earlier = find(turn.file, turn.size, movement.id)
  position = earlier?.position else turn.size
  if earlier is some(found) {
    if found.movement != movement { fail IdTaken { position } }
  } else {
    turn.add(Record { recorded: Clock.now(), movement }.framed())
  }

  // A retry flushes too, since the first writer may have been killed before its own flush.
  turn.sync()
  Receipt { position, was_there: earlier is not none }
}

data Found { position: Size, movement: Movement }

fn find(file: io.File, size: Size, id: Str) -> Found? {
  // Others are waiting, so only the few pieces that mention the id are decoded.
  quoted = json.quote(id)
  var found: Found? = none
  scan.each_piece(file, 0, size, visit: (position, piece) => {
    if piece.contains(quoted)
        and scan.examine(piece) is :record(record)
        and record.movement.id == id {
      found = Found { position, movement: record.movement }
    }
  })

  found
}
