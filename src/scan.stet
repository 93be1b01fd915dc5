// Reads a stretch of the log that no longer changes, and says what's in it.
import io
import json
import ./frame
import ./movements { Record }
import ./pieces

pub type Finding =
  | record(Record)
  | fragment  // the beginning of a record whose writer is gone
  | damage    // anything else, which no writer could have left

pub data Entry { position: Size, size: Size, finding: Finding }

const usual_window = 1 << 18

// Some bytes of the log, and where the pieces among them begin and end.
pub data Window { bytes: List<u8>, cuts: List<Size> }

// Whether the window has one or more of the log's pieces, from `start` on.
pub spec fn Window.shows(self, log: [u8], start: Int) -> Bool {
  0 <= start
    and start + @bytes.size <= log.size
    and @bytes == log[start..start + @bytes.size]
    and every i in 1..@cuts.size { pieces.runs_to(log, start + @cuts[i - 1], start + @cuts[i]) }
}

// Reads the next few pieces from `start`, taking `end` for the end of the log. Fails with `changed`
// if the file ends sooner.
pub fn read_window(
  file: io.File,
  start: Size,
  end: Size,
  first_size: Size = usual_window,
) -> Window {
  require start < end, first_size > 0

  claim never uses files except [files.read]
  claim if succeeds {
    result.cuts.size >= 2
      and result.cuts[0] == 0
      and start + result.bytes.size <= end
      and every i in 1..result.cuts.size {
        result.cuts[i - 1] < result.cuts[i] <= result.bytes.size
      }
  }

  claim every log: List<u8> {
    if succeeds and io.holds(file.name, log) and end <= log.size { result.shows(log[..end], start) }
  }

  var size = first_size
  loop {
    bytes = file.read_exact(start, min(size, end - start)) else fail file.error(:changed)
    var cuts = pieces.boundaries(bytes)

    // The last piece may go on past these bytes, so it's left for the next window.
    if start + bytes.size < end { _ = cuts.pop() }
    if cuts.size >= 2 { return Window { bytes, cuts } }
    size *= 2
  }
}

pub spec fn is_frame_of(piece: [u8], record: Record) -> Bool {
  frame.is_intact(piece) and movements.says(frame.inside(piece), record)
}

// What it means for the log to have a record. Both the readers and the writers are held to this.
pub spec fn has_record(log: [u8], start: Int, end: Int, record: Record) -> Bool {
  pieces.is_boundary(log, start)
    and pieces.runs_to(log, start, end)
    and is_frame_of(log[start..end], record)
}

spec fn is_damage(piece: [u8]) -> Bool {
  not frame.is_unfinished(piece) and every record: Record { not is_frame_of(piece, record) }
}

pub fn examine(piece: [u8]) -> Finding {
  claim every record: Record { (result == :record(record)) == is_frame_of(piece, record) }
  claim (result is :fragment) == frame.is_unfinished(piece)

  match frame.judge(piece) {
    :whole => :record(movements.decode(frame.payload_of(piece)) else return :damage)
    :cut_short => :fragment
    :damaged => :damage
  }
}

// Gives the same record as `examine`, if that has this id. It decodes only the few pieces that may.
pub fn record_with_id(piece: [u8], id: Str, quoted_id: [u8]) -> Record? {
  proved require quoted_id == json.quoted(id)

  claim every record: Record {
    (result == record) == (is_frame_of(piece, record) and record.movement.id == id)
  }

  if piece.size <= frame.header_size { return none }
  if not movements.may_have_id(frame.payload_of(piece), quoted_id) { return none }
  if examine(piece) is :record(record) and record.movement.id == id { record } else { none }
}

// Whether nothing that begins in this stretch is a record or a fragment.
spec fn is_all_damage(log: [u8], start: Int, end: Int) -> Bool {
  every from: Size, to: Size {
    if start <= from < end and pieces.is_boundary(log, from) and pieces.runs_to(log, from, to) {
      is_damage(log[from..to])
    }
  }
}

pub spec fn Entry.is_true_of(self, log: [u8]) -> Bool {
  end = @position + @size
  match @finding {
    :record(record) => has_record(log, @position, end, record)
    :fragment => pieces.is_boundary(log, @position)
      and pieces.runs_to(log, @position, end)
      and frame.is_unfinished(log[@position..end])
    :damage => is_all_damage(log, @position, end)
  }
}

// Whether the file has read as `log`, in which a piece begins at `start`.
spec fn is_stretch_of(file: io.File, log: [u8], start: Size, end: Size) -> Bool {
  io.holds(file.name, log) and end <= log.size and pieces.is_boundary(log[..end], start)
}

// Whether the entries so far, which began at `start`, have got as far as `position`.
spec fn has_reached(start: Int, position: Int) -> Bool {
  (pass_on never called and position == start)
    or (last pass_on(entry) returned _ and entry.position + entry.size == position)
}

// Says what each piece from `start` to `end` is. Damaged pieces in a row make one entry.
pub fn each_entry<E>(file: io.File, start: Size, end: Size, visit: fn(Entry) fails E | io.Error) {
  require start <= end

  // The entries cover the stretch in order, with no gap and no overlap.
  claim before pass_on(entry) { entry.size > 0 and has_reached(start, entry.position) }
  claim if succeeds { has_reached(start, end) }

  // Each is what the file has there.
  claim before pass_on(entry) {
    every log: List<u8> {
      if is_stretch_of(file, log, start, end) { entry.is_true_of(log[..end]) }
    }
  }

  // Everything from here to the current piece is damage that hasn't been reported.
  var reported = start, window_start = start
  while window_start < end {
    invariant reported <= window_start <= end and has_reached(start, reported)
    invariant every log: List<u8> {
      if is_stretch_of(file, log, start, end) {
        pieces.is_boundary(log[..end], window_start)
          and is_all_damage(log[..end], reported, window_start)
      }
    }

    Window { bytes, cuts } = read_window(file, window_start, end)
    for i in 1..cuts.size {
      invariant reported <= window_start + cuts[i - 1] and has_reached(start, reported)
      invariant every log: List<u8> {
        if is_stretch_of(file, log, start, end) {
          pieces.is_boundary(log[..end], window_start + cuts[i - 1])
            and is_all_damage(log[..end], reported, window_start + cuts[i - 1])
        }
      }

      position = window_start + cuts[i - 1]
      piece = bytes[cuts[i - 1]..cuts[i]]
      finding = examine(piece)
      if finding is :damage { continue }
      if reported < position { pass_on(damage(reported, position), visit) }
      pass_on(Entry { position, size: piece.size, finding }, visit)
      reported = position + piece.size
    }

    window_start += cuts[cuts.size - 1]
  }

  if reported < end { pass_on(damage(reported, end), visit) }
}

// A claim can't name the calls of `visit`, so each goes through this.
fn pass_on<E>(entry: Entry, visit: fn(Entry) fails E | io.Error) { visit(entry) }

fn damage(start: Size, end: Size) -> Entry {
  Entry { position: start, size: end - start, finding: :damage }
}

proof fn a_piece_leaves_the_rest_alone(
  log: [u8],
  added: [u8],
  start: Size,
  end: Size,
  record: Record,
) {
  require frame.is_marked_once(added)

  claim has_record(log + added, start, end, record)
    == (has_record(log, start, end, record)
      or (start == log.size and end == log.size + added.size and is_frame_of(added, record)))

  // The start mark keeps a boundary where the log ended, so every earlier piece stays as it was.
  prove pieces.is_boundary(log + added, log.size)
}

// Whatever the log holds, and wherever a writer is killed, no record is lost and none is made up.
// The writer's own is there once it's all written, and not before.
pub proof fn a_writer_adds_only_its_record(log: [u8], own: Record, bytes: [u8], written: Size) {
  require own.framed() returns _, bytes == own.framed()
  require examine(bytes) returns _, written <= bytes.size

  claim every start: Size, end: Size, record: Record {
    has_record(log + bytes[..written], start, end, record)
      == (has_record(log, start, end, record)
        or (written == bytes.size
          and start == log.size
          and end == start + written
          and record == own))
  } by {
    a_piece_leaves_the_rest_alone(log, bytes[..written], start, end, record)
  }
}
