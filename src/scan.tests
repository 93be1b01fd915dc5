import io
import system { FakeDisk }
import ./frame
import ./movements { Movement }
import ./pieces
import ./samples { sample, with_forged_remark }

with Fs, Disk, FileInfo, FileControl = FakeDisk.new()

fn opened(log: [u8]) -> io.File {
  Fs.files["log"] = copy log
  io.open("log")
}

fn entries_in(log: [u8]) -> List<Entry> {
  var entries = List<Entry>()
  each_entry(opened(log), 0, log.size, entry => entries.push(entry))
  entries
}

fn ids_in(log: [u8]) -> List<Text> {
  entries_in(log).filter_map(entry => {
    if entry.finding is :record(record) { some(copy record.movement.id) } else { none }
  })
}

type Writer = finishes | killed_after(u16)

test "the log reads as what its writers did, whatever their remarks hold" (writers: List<Writer>) {
  var log = List<u8>(), expected = List<Entry>()
  for number, writer in writers {
    record = with_forged_remark("m{number}")
    var bytes = record.framed(), finding = Finding.record(record)
    if writer is :killed_after(count) {
      bytes.truncate(1 + Int(count) % (bytes.size - 1))
      finding = :fragment
    }

    expected.push(Entry { position: log.size, size: bytes.size, finding })
    log.extend(bytes)
  }

  expect entries_in(log) == expected
}

test "a record with any text is a fragment wherever it's cut" (movement: Movement) {
  bytes = Record { recorded: Moment.epoch(), movement }.framed()
  for size in 1..bytes.size { expect examine(bytes[..size]) is :fragment }
}

// The beginning of a long record, and then these bytes.
fn abandoned_after(bytes: [u8]) -> Finding {
  examine(concat([with_forged_remark("a").framed()[..150], bytes]))
}

test "a fragment can have just the ASCII bytes that some program's record can" {
  byte = u8(each(0..128))
  if byte == frame.end_mark { return }

  // It may be escaped, between two values, or in a member that readers skip.
  payload = json.encode(sample("a"))
  places: [Str] = ["\"x\":\"\\?\",", "?", "\"x\":\"?\","]
  is_readable = places.any(place => {
    movements.decode(concat(["\{", place.bytes.replace("?", [byte]), payload[1..]])) is not none
  })

  expect abandoned_after([byte, 'x']) == if is_readable { Finding.fragment } else { :damage }
}

// The first and the last byte of each range that UTF-8 treats alike.
const utf8_edges: [u8] = [
  ' ', 0x7f, 0x80, 0x8f, 0x90, 0x9f, 0xa0, 0xbf, 0xc0, 0xc1, 0xc2, 0xdf,
  0xe0, 0xe1, 0xec, 0xed, 0xee, 0xef, 0xf0, 0xf1, 0xf3, 0xf4, 0xf5, 0xff,
]

test "a fragment is UTF-8, except that its last character may be cut short" {
  var endings: List<List<u8>> = [[]]
  while endings.pop() is some(ending) {
    is_text = ending.trim_partial_char().utf8() is not none
    expect (ending, abandoned_after(ending))
      == (ending, if is_text { Finding.fragment } else { :damage })
    if is_text and ending.size < 5 {
      for byte in utf8_edges { endings.push(ending + [byte]) }
    }
  }
}

test "wherever a log is wiped from, that's reported as damage" {
  // The fragment's header leaves room for all of the next record.
  torn = sample("b", ship: "Skua".repeat(200)).framed()[..200]
  var log = concat([sample("a").framed(), torn, sample("c").framed()])
  filler = each(u8(0), 0xff, 0xaa)
  for start in reverse 0..log.size {
    log[start] = filler
    expect entries_in(log).last() is some(last)
      and last.finding is :damage
      and last.position <= start
  }
}

test "a changed byte costs only its own record, and is reported as damage where it is" {
  first = sample("a").framed()
  middle = with_forged_remark("b").framed()
  after = each(sample("c").framed(), [])
  var log = concat([first, middle, after])
  (start, end) = (first.size, first.size + middle.size)
  at = each(start..end)
  byte = each(frame.start_mark, frame.end_mark, 0, log[at] ^ 1)
  if log[at] == byte { return }
  log[at] = byte

  // What comes before a stray start mark is just what a killed writer leaves. So is the mark
  // itself, if nothing follows it.
  wreckage: List<Entry> = if byte == frame.start_mark {
    [
      Entry { position: start, size: at - start, finding: :fragment },
      Entry {
        position: at,
        size: end - at,
        finding: if at == end - 1 { :fragment } else { :damage },
      },
    ]
  } else {
    [Entry { position: start, size: middle.size, finding: :damage }]
  }

  var expected = [Entry { position: 0, size: start, finding: :record(sample("a")) }] + wreckage
  if not after.is_empty() {
    expected.push(Entry { position: end, size: after.size, finding: :record(sample("c")) })
  }

  expect entries_in(log) == expected
}

test "no entry is lost or split where one window ends and the next begins" {
  record = sample("a")
  size = record.framed().size
  zeros = usual_window - each(0, 1, 20, size - 1, size, size + 1, -1, -usual_window)
  expect entries_in(concat([List.filled(zeros, u8(0)), record.framed(), "junk"])) == [
    Entry { position: 0, size: zeros, finding: :damage },
    Entry { position: zeros, size, finding: :record(record) },
    Entry { position: zeros + size, size: 4, finding: :damage },
  ]
}

test "any bytes between two records hide neither" (junk: List<u8>) {
  expect ids_in(concat([junk, sample("a").framed(), junk, sample("b").framed(), junk]))
    == ["a", "b"]
}

test "a run of damage is one entry, and a frame that holds no movement is part of it" {
  log = concat(["one\ntwo\n", frame.encode("\{\}"), "\0\0"])
  expect entries_in(log) == [Entry { position: 0, size: log.size, finding: :damage }]
}

type Byte = start_mark | end_mark | other
type WindowSize = Int where 1 <= it <= 9

test "the size of the window doesn't change the pieces" (bytes: List<Byte>, window: WindowSize) {
  log = bytes.map(byte => [frame.start_mark, frame.end_mark, 'x'][Int(byte)])
  var cuts: List<Size> = [0]
  while cuts.last() is some(start) and start < log.size {
    read = read_window(opened(log), start, log.size, window)
    expect read.cuts[0] == 0 and read.bytes == log[start..start + read.bytes.size]
    for cut in read.cuts[1..] { cuts.push(start + cut) }
  }

  expect cuts == pieces.boundaries(log)
}
