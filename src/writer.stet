// Adds movements to the log. Writers take turns by an flock on the log itself, which the kernel
// releases when its holder dies. A writer never repairs or removes what an earlier one left.
import io
import ./movements { Movement, Record }

// Returns once the movement is on the disk, with its position in the log.
pub fn record(path: Path, movement: Movement, wait: Duration) -> Size {
  // The turn isn't `append_only`, so it takes back its own bytes if the disk refuses them. Bytes
  // whose flush failed would still read back, and a retry would confirm what isn't on the disk.
  var turn = io.open_appender(path, wait: wait)
  position = turn.size
  turn.add(Record { recorded: Clock.now(), movement }.framed())
  turn.sync()
  position
}
