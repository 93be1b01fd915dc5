import io
import system { FakeDisk }
import ./frame

with Fs, Disk, FileInfo, FileControl = FakeDisk.new()

test "the start of a long record is found, and only its own mark counts" {
  first = frame.encode("first")
  Fs.files["log"] = concat([first, frame.encode("x".repeat(10_000))[..9000]])
  size = first.size + 9000
  reading = io.open("log")

  // This writer has begun its turn after the fragment, but has written nothing.
  next_writer = io.open("log")
  mark(next_writer, size)
  expect extent(reading, 0) == Extent { settled: size, size }

  writing = io.open("log")
  mark(writing, first.size)
  expect extent(reading, each(0, first.size)) == Extent { settled: first.size, size }
  writing.close()
  expect extent(reading, 0) == Extent { settled: size, size }
}

test "a record that's finished just after the size was read isn't cut short" {
  whole = frame.encode("first")
  Fs.files["log"] = whole
  Disk.size.answer_next(:ok(10))
  expect extent(io.open("log"), 0) == Extent { settled: whole.size, size: whole.size }
}

test "a record that's taken back just after the size was read is forgotten" {
  Fs.files["log"] = []
  Disk.size.answer_next(:ok(10))
  expect extent(io.open("log"), 0) == Extent { settled: 0, size: 0 }
}
