import io
import system { FakeDisk }
import ./frame

with Fs, Disk, FileInfo, FileControl = FakeDisk.new()

test "the start of a long record is found, and only its own mark counts" {
  first = frame.encode("first")
  Fs.files["log"] = concat([first, frame.encode("x".repeat(10_000))[..9000]])
  size = first.size + 9000
  reading = io.open("log")

  // This writer has begun its turn after the fragment, but has written nothing.
  next_writer = io.open("log")
  mark(next_writer, size)
  expect extent(reading, 0) == Extent { settled: size, size }

  writing = io.open("log")
  mark(writing, first.size)
  expect extent(reading, each(0, first.size)) == Extent { settled: first.size, size }
  writing.close()
  expect extent(reading, 0) == Extent { settled: size, size }
}

test "a record that's finished just after the size was read isn't cut short" {
  whole = frame.encode("first")
  Fs.files["log"] = whole
  Disk.size.answer_next(:ok(10))
  expect extent(io.open("log"), 0) == Extent { settled: whole.size, size: whole.size }
}

test "a record that's taken back just after the size was read is forgotten" {
  Fs.files["log"] = []
  Disk.size.answer_next(:ok(10))
  expect extent(io.open("log"), 0) == Extent { settled: 0, size: 0 }
}

// Each writer takes three steps. It marks its place and writes the first part of its record, then
// perhaps writes the rest, and then closes the file, perhaps after taking its bytes back.
data Writer { writes_all: Bool, takes_back: Bool = false }

type StepCount = Int where 0 <= it <= 3

// A disk on which the writers take some steps just before each call that a reader makes.
type BusyDisk {
  writers: List<Writer>,
  files: List<io.File>,   // one for each writer that hasn't ended, with the current one's first
  pace: List<StepCount>,  // the number of steps before each call
  steps_taken: Size = 0,
  starts: List<Size> = [],  // where each writer began
}

fn BusyDisk.new(take writers: List<Writer>, take pace: List<StepCount>) -> BusyDisk {
  Fs.files["log"] = []
  var files = List<io.File>()
  for _ in writers { files.push(io.open_to_write("log")) }
  BusyDisk { writers, files, pace }
}

fn BusyDisk.step(edit self) {
  number = @steps_taken / 3
  writer = @writers.get(number) else return
  record = frame.encode("a record")
  match @steps_taken % 3 {
    0 => {
      @starts.push(@files[0].size())
      mark(@files[0], @starts[number])
      @files[0].add(record[..10])
    }
    1 => if writer.writes_all { @files[0].add(record[10..]) }
    else => {
      if writer.takes_back { @files[0].resize(@starts[number]) }
      @files.remove(0).close()
    }
  }

  @steps_taken += 1
}

fn BusyDisk.go_on(edit self) {
  if @pace.is_empty() { return }
  for _ in 0..@pace.remove(0) {
    @step() catch e { panic("{e}") }
  }
}

BusyDisk is Disk {
  fn size(edit self, file: system.OpenFile) -> Disk.size {
    @go_on()
    Disk.size(file)
  }

  fn read_at(edit self, file: system.OpenFile, at: Int, edit into: [u8]) -> Disk.read_at {
    @go_on()
    Disk.read_at(file, at, edit into)
  }

  fn is_locked(edit self, file: system.OpenFile, at: Int, count: Int) -> Disk.is_locked {
    @go_on()
    Disk.is_locked(file, at, count)
  }

  forward open,
    open_like,
    open_to_change,
    open_above,
    save_target,
    draft,
    draft_in_turn,
    draft_like,
    create_to_replace,
    publish,
    copy_range,
    read_at_yielding,
    write_at,
    sync,
    sync_yielding,
    resize,
    reserve,
    truncate_and_reopen,
    stat_file,
    lock,
    sync_parent,
    unlink,
    keep_open,
    free_space,
    close,
    real_path
}

fn check_a_look(take writers: List<Writer>, take pace: List<StepCount>) {
  var disk = BusyDisk.new(writers, pace)
  reading = io.open("log")
  found = with Disk = edit disk { extent(reading, 0) }

  // No live writer's bytes are called settled, and only a writer's are called unfinished.
  if disk.steps_taken % 3 != 0 { expect found.settled <= disk.starts[disk.steps_taken / 3] }
  if found.settled < found.size { expect disk.starts.has(found.settled) }

  // What's settled never changes, and doesn't end partway through what a writer leaves.
  settled = reading.read_exact(0, found.settled)
  for _ in 0..3 * disk.writers.size { disk.step() }
  expect settled is not none and reading.read_exact(0, found.settled) == settled
  expect found.settled == reading.size() or disk.starts.has(found.settled)

  // Once they're all gone, nothing is waited for.
  expect extent(reading, found.settled) == Extent { settled: reading.size(), size: reading.size() }
}

test "whatever writers do between a reader's calls, it settles only what's final" (
  write_all: [Bool; 4],
  refused: StepCount?,
  pace: [StepCount; 12],
) {
  // README.md's Limits says why the disk refuses only one of them.
  writers = List.filled_by(4, i => Writer { writes_all: write_all[i], takes_back: refused == i })
  check_a_look(writers, copy pace[..])
}

test "a record that's taken back and begun again in the middle of a look isn't called abandoned" {
  // The first writer goes before the reader asks for its mark, and the next comes just after that.
  writes_all = each(false, true)
  steps = if writes_all { 2 } else { 1 }
  check_a_look([Writer { writes_all, takes_back: true }, Writer { writes_all }], [2, 0, 1, steps])
}
