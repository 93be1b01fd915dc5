// Tells a record that's still being written from one that was abandoned, with no guess about time.
//
// Before a writer adds a record, it locks the byte where that will begin, and it keeps this lock
// until the record is flushed or taken back. The kernel drops the lock if the writer dies. A reader
// only asks whether the byte is locked, so it can never hold up a writer.
//
// The writers' flock wouldn't do for this. It doesn't say whose bytes are at the end of the log,
// and a reader can only test it by taking it.
import io
import system
import ./frame

// Marks the record that's about to begin at `position`, until `file` is closed.
pub fn mark(file: io.File, position: Size) {
  // It only has to be seen. A shared lock is the kind that a file open for reading can take.
  if Disk.lock(file.handle, position, 1, :shared) is :failed(reason) { fail file.error(reason) }
}

fn is_marked(file: io.File, position: Size) -> Bool {
  match Disk.is_locked(file.handle, position, 1) {
    :locked => true
    :unlocked => false
    :failed(reason) => fail file.error(reason)
  }
}

// The bytes before `settled` are final. Those from there to `size` have a live writer.
pub data Extent { settled: Size, size: Size } where settled <= size

// `known` is how much of the log was found to be settled earlier.
pub fn extent(file: io.File, known: Size) -> Extent {
  // A record is only called unfinished if its writer was found alive.
  claim if succeeds and result.settled < result.size {
    is_marked(position: result.settled) returned true
  }

  // One look can be fooled. A writer may take its bytes back after the size was read, and the next
  // may put as many there just after the mark was asked for. That can't spoil two looks.
  var earlier: Extent? = none
  loop {
    latest = look(file, known) catch io.Error { reason: :changed, .. } { none }
    if latest is some(found) and (found.settled < found.size or latest == earlier) { return found }
    earlier = latest
  }
}

// Returns none if the log changed meanwhile.
fn look(file: io.File, known: Size) -> Extent? {
  size = file.size()

  // Writers take turns, so only the last record can be unfinished.
  if last_start(file, known, size) is some(start) and is_marked(file, start) {
    return Extent { settled: start, size }
  }

  // Its writer is gone, but may have written the rest after the size was read.
  if file.size() == size { Extent { settled: size, size } } else { none }
}

const search_step = 4096

fn last_start(file: io.File, from: Size, to: Size) -> Size? {
  claim if succeeds and result is some(start) { start < to }

  var end = to
  while end > from {
    start = max(from, end - search_step)
    bytes = file.read_exact(start, end - start) else fail file.error(:changed)
    if bytes.find_last(frame.start_mark) is some(at) { return start + at }
    end = start
  }

  none
}
