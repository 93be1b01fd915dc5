// Tells a record that's still being written from one that was abandoned, with no guess about time.
//
// Before a writer adds a record, it locks the byte where that will begin, and it keeps this lock
// until the record is flushed or taken back. The kernel drops the lock if the writer dies. A reader
// only asks whether the byte is locked, so it can never hold up a writer.
//
// The writers' flock wouldn't do for this. It doesn't say whose bytes are at the end of the log,
// and a reader can only test it by taking it.
import io
import system
import ./frame

// Marks the record that's about to begin at `position`, until `file` is closed.
pub fn mark(file: io.File, position: Size) {
  claim if succeeds { Disk.lock(file.handle, position, 1, :shared) returned :done }

  // It only has to be seen. A shared lock is the kind that a file open for reading can take.
  if Disk.lock(file.handle, position, 1, :shared) is :failed(reason) { fail file.error(reason) }
}

fn is_marked(file: io.File, position: Size) -> Bool {
  claim if succeeds {
    last Disk.is_locked(file.handle, position, 1) returned answer
      and answer == if result { :locked } else { :unlocked }
  }

  match Disk.is_locked(file.handle, position, 1) {
    :locked => true
    :unlocked => false
    :failed(reason) => fail file.error(reason)
  }
}

// The bytes before `settled` are final. Those from there to `size` have a live writer.
pub data Extent { settled: Size, size: Size } where settled <= size

spec fn times_seen(found: Extent) -> Int {
  look.calls.count(call => call.result is some(some(seen)) and seen == found)
}

// `known` is how much of the log was found to be settled earlier.
pub fn extent(file: io.File, known: Size) -> Extent {
  // A record is only called unfinished if its writer was found alive.
  claim if succeeds and result.settled < result.size {
    is_marked(position: result.settled) returned true
  }

  // It's only called finished or abandoned if two looks have found no writer.
  claim if succeeds {
    last look(known: known) returned some(found) and found == result
  }

  claim if succeeds and result.settled == result.size { times_seen(result) >= 2 }

  // One look can be fooled. A writer may take its bytes back after the size was read, and the next
  // may put as many there just after the mark was asked for. That can't spoil two looks.
  var earlier: Extent? = none
  loop {
    invariant if earlier is some(found) { times_seen(found) >= 1 }

    latest = look(file, known) catch io.Error { reason: :changed, .. } { none }
    if latest is some(found) and (found.settled < found.size or latest == earlier) { return found }
    earlier = latest
  }
}

// Returns none if the log changed meanwhile.
fn look(file: io.File, known: Size) -> Extent? {
  // Everything is only called settled if nothing has begun, or if the last record to begin was
  // found unmarked, and the size was the same both before and after that.
  claim if succeeds and result is some(found) and found.settled == found.size {
    last_start(from: known, to: found.size) returned none
      or any last_start(_, from, to) returned some(start) {
        from == known and to == found.size and is_marked(position: start) returned false
      }
  }

  claim before is_marked(_, _) { io.File.size returned _ }
  claim if succeeds and result is some(found) and found.settled == found.size {
    every io.File.size returned size { size == found.size }
      and after is_marked returned _ { io.File.size returned _ }
  }

  size = file.size()

  // Writers take turns, so only the last record can be unfinished.
  if last_start(file, known, size) is some(start) and is_marked(file, start) {
    return Extent { settled: start, size }
  }

  // Its writer is gone, but may have written the rest after the size was read.
  if file.size() == size { Extent { settled: size, size } } else { none }
}

const search_step = 4096

fn last_start(file: io.File, from: Size, to: Size) -> Size? {
  claim if succeeds and result is some(start) { start < to }
  claim every log: List<u8> {
    if succeeds and io.holds(file.name, log) and to <= log.size {
      (result is none
          or (result is some(start) and from <= start and log[start] == frame.start_mark))
        and every at in max(from, (result else -1) + 1)..to { log[at] != frame.start_mark }
    }
  }

  var end = to
  while end > from {
    start = max(from, end - search_step)
    bytes = file.read_exact(start, end - start) else fail file.error(:changed)
    if bytes.find_last(frame.start_mark) is some(at) { return start + at }
    end = start
  }

  none
}
