// Reads a stretch of the log that no longer changes, and says what's in it.
import io
import ./frame
import ./movements { Record }
import ./pieces

pub type Finding =
  | record(Record)
  | fragment  // the beginning of a record whose writer is gone
  | damage    // anything else, which no writer could have left

pub data Entry { position: Size, size: Size, finding: Finding }

const usual_window = 1 << 18

// Calls `visit` with the position and the bytes of each piece from `start` to `end`, which have to
// be boundaries. Fails with `changed` if the file ends sooner.
pub fn each_piece<E>(
  file: io.File,
  start: Size,
  end: Size,
  first_window: Size = usual_window,
  visit: fn(Size, [u8]) fails E | io.Error,
) {
  require first_window > 0

  var position = start, window = first_window
  while position < end {
    bytes = file.read_exact(position, min(window, end - position)) else fail file.error(:changed)
    var cuts = pieces.boundaries(bytes)

    // The window's last piece may go on past it, so it's read again with the next window.
    if position + bytes.size < end { _ = cuts.pop() }
    for i in 1..cuts.size { visit(position + cuts[i - 1], bytes[cuts[i - 1]..cuts[i]]) }
    if cuts.size == 1 { window *= 2 }
    position += cuts[cuts.size - 1]
  }
}

pub fn examine(piece: [u8]) -> Finding {
  claim if result is :record(_) { frame.is_intact(piece) }
  claim (result is :fragment) == frame.is_unfinished(piece)

  match frame.judge(piece) {
    :whole => :record(movements.decode(frame.payload_of(piece)) else return :damage)
    :cut_short => :fragment
    :damaged => :damage
  }
}

// Like `each_piece`, but says what each one is. Damaged pieces in a row make one entry.
pub fn each_entry<E>(file: io.File, start: Size, end: Size, visit: fn(Entry) fails E | io.Error) {
  // Everything from here to the current piece is damage that hasn't been reported.
  var reported = start
  each_piece(file, start, end, visit: (position, piece) => {
    finding = examine(piece)
    if finding is :damage { return }
    if reported < position { visit(damage(reported, position)) }
    visit(Entry { position, size: piece.size, finding })
    reported = position + piece.size
  })

  if reported < end { visit(damage(reported, end)) }
}

fn damage(start: Size, end: Size) -> Entry {
  Entry { position: start, size: end - start, finding: :damage }
}
