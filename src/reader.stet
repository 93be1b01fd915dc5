// Reads the log while writers add to it.
import crc
import io
import ./frame
import ./in_flight { Extent }
import ./pieces
import ./scan { Entry }

// Visits all that's settled. A record that's still being written is left out.
pub fn read_all<E>(path: Path, visit: fn(Entry) fails E | io.Error) -> Extent {
  // It changes nothing, and takes no lock.
  claim never uses files except [files.read, Disk.is_locked, visit]
  claim FileControl.flock never called except [visit]

  // It reads all that's settled, once, and nothing else.
  claim if succeeds { scan.each_entry(start: 0, end: result.settled) returned _ }
  claim scan.each_entry.calls.size <= 1
  claim before scan.each_entry(_, _, end) {
    last in_flight.extent returned found and end == found.settled
  }

  file = io.open(path)
  extent = in_flight.extent(file, 0)
  scan.each_entry(file, 0, extent.settled, visit)
  extent
}

// Reads the log a little at a time as it grows.
pub type Follower { bookmark: Bookmark? }

// `checksum` is of all the bytes before `position`. It shows whether they've been damaged or
// restored since, which neither the log's size nor its time can be trusted to.
data Bookmark { stat: io.Stat, position: Size, checksum: u32 }

pub type Event =
  | from_the_start  // Forget any earlier entries.
  | entry(Entry)

pub fn Follower.new() -> Follower { Follower { bookmark: none } }

// Visits what has been settled since the last call. The log is opened by its name each time, in
// case it has been replaced.
pub fn Follower.catch_up<E>(edit self, path: Path, visit: fn(Event) fails E | io.Error) -> Extent {
  // It changes nothing, and takes no lock.
  claim never uses files except [files.read, Disk.is_locked, visit]
  claim FileControl.flock never called except [visit]

  // It goes on from where it stopped, or else from the start, as far as the log is settled.
  claim scan.each_entry.calls.size <= 1
  claim before scan.each_entry(_, start, end) {
    (start == 0 or start == (old @bookmark)?.position)
      and last in_flight.extent returned found
      and end == found.settled
  }

  // It never goes on from the middle of a piece, which would make wreckage of a good record.
  claim before scan.each_entry(file, start, end) {
    every log: List<u8> {
      if io.holds(file.name, log) and end <= log.size { pieces.is_boundary(log[..end], start) }
    }
  }

  claim if succeeds {
    scan.each_entry(end: result.settled) returned _ and @bookmark?.position == result.settled
  }

  claim if fails { scan.each_entry never called or @bookmark is none }

  file = io.open(path)
  stat = file.stat()

  // The bookmark is put back only at the end. So after a failure partway, the next call starts
  // again, and doesn't pass an entry twice.
  var known = @bookmark.take()
  if known is some(bookmark) and not bookmark.still_stands(file, stat) { known = none }
  extent = in_flight.extent(file, known?.position else 0)

  var start: Size = 0, checksum: u32 = 0
  if known is some(bookmark) and is_between_pieces(file, bookmark.position, extent.settled) {
    (start, checksum) = (bookmark.position, bookmark.checksum)
  } else {
    visit(:from_the_start)
  }

  // The checksum is taken first, so that the next call notices a change during the visits.
  checksum = add_to_checksum(checksum, file, start, extent.settled)
  scan.each_entry(file, start, extent.settled, entry => visit(:entry(entry)))
  @bookmark = Bookmark { stat, position: extent.settled, checksum }
  extent
}

// A program that copies a log in holds no mark, so what was taken for a fragment may have grown.
fn is_between_pieces(file: io.File, position: Size, end: Size) -> Bool {
  claim if succeeds and result { position <= end }
  claim every log: List<u8> {
    if succeeds and io.holds(file.name, log) and position <= end <= log.size {
      result == pieces.is_boundary(log[..end], position)
    }
  }

  if position == 0 or position >= end { return position <= end }
  pair = file.read_exact(position - 1, 2) else fail file.error(:changed)
  pair[0] == frame.end_mark or pair[1] == frame.start_mark
}

fn Bookmark.still_stands(self, file: io.File, stat: io.Stat) -> Bool {
  stat.is_same_file(@stat)
    and @position <= stat.size
    and add_to_checksum(0, file, 0, @position) == @checksum
}

fn add_to_checksum(earlier: u32, file: io.File, start: Size, end: Size) -> u32 {
  var checksum = earlier
  file.read_with(at: start, max_bytes: end - start, chunk => checksum = crc.crc32(checksum, chunk))
  checksum
}
