import io
import system { FakeDisk }
import ./in_flight
import ./samples { sample, with_forged_remark }

with Fs, Disk, FileInfo, FileControl = FakeDisk.new()

// Keeps `seen` up to date, and returns true if it had to start again.
fn follow(edit follower: Follower, edit seen: List<Entry>) -> Bool {
  var has_restarted = false
  _ = follower.catch_up("log", event => match event {
    :from_the_start => (seen, has_restarted) = ([], true)
    :entry(entry) => seen.push(entry)
  })

  has_restarted
}

fn read_afresh() -> List<Entry> {
  var entries = List<Entry>()
  _ = read_all("log", entry => entries.push(entry))
  entries
}

// A writer adds these numbers of bytes, and is gone, whether or not that's all of its record.
data Turn { writes: List<u8> }

test "a follower that looks after every write sees each entry once, as it ends up" (
  turns: List<Turn>,
) {
  Fs.files["log"] = []
  var follower = Follower.new(), seen = List<Entry>()
  expect follow(edit follower, edit seen)

  for number, turn in turns {
    file = io.open_to_write("log")
    in_flight.mark(file, file.size())
    settled_before = seen.size
    var unwritten = with_forged_remark("m{number}").framed()
    for size in turn.writes {
      rest = unwritten.split_off(min(Int(size), unwritten.size))
      file.add(replace(edit unwritten, rest))
      expect not follow(edit follower, edit seen) and seen.size == settled_before
    }

    file.close()
    expect not follow(edit follower, edit seen)
  }

  expect seen == read_afresh()
}

test "a follower agrees with a fresh reading of a log that's copied in, in parts of any size" (
  is_torn: [Bool; 6],
  parts: List<u8>,
) {
  var backup = List<u8>()
  for number, torn in is_torn {
    bytes = sample("m{number}").framed()
    backup.extend(if torn { bytes[..bytes.size - 1 - 29 * number] } else { bytes[..] })
  }

  var follower = Follower.new(), seen = List<Entry>(), copied: Size = 0
  for size in parts {
    copied = min(copied + Int(size), backup.size)
    Fs.files["log"] = copy backup[..copied]
    _ = follow(edit follower, edit seen)
    expect seen == read_afresh()
  }
}

// What can become of a log between two looks. A number picks a byte, or an earlier state.
type Change = add_record | change_byte(u16) | cut(u16) | restore(u8)
type Changes = List<Change> where it.size <= 12

// A follower can't add to an entry that it has passed on, so its damage may come in several.
fn with_damage_joined(entries: [Entry]) -> List<Entry> {
  var joined = List<Entry>()
  for entry in entries {
    if entry.finding is :damage and joined.last()?.finding == some(:damage) {
      joined[joined.size - 1].size += entry.size
    } else {
      joined.push(entry)
    }
  }

  joined
}

test "whatever is done to the log in place, a follower agrees with a fresh reading" (
  changes: Changes,
) {
  var log = List<u8>()
  for number in 0..100 { log.append(sample("old{number}").framed()) }
  Fs.files["log"] = log
  var follower = Follower.new(), seen = List<Entry>(), backups = List<List<u8>>()
  _ = follow(edit follower, edit seen)

  for number, change in changes {
    backups.push(log)
    match change {
      :add_record => log.append(sample("new{number}").framed())
      :change_byte(at) => if not log.is_empty() { log[Int(at) % log.size] ^= 1 }
      :cut(count) => log.truncate(log.size - Int(count) % (log.size + 1))
      :restore(which) => log = backups[Int(which) % backups.size]
    }

    Fs.files["log"] = log
    _ = follow(edit follower, edit seen)
    expect with_damage_joined(seen) == read_afresh()
  }
}

test "a follower starts again if the log is replaced, cut or written over" {
  io.save("log", concat([sample("a").framed(), sample("b").framed()]))
  var follower = Follower.new(), seen = List<Entry>()
  _ = follow(edit follower, edit seen)

  other = concat([sample("c").framed(), sample("d").framed(), sample("e").framed()])
  match each(0..3) {
    0 => io.save("log", io.read("log"))
    1 => io.open_to_write("log").resize(200)
    else => io.open_to_write("log").write_at(0, other)
  }

  expect follow(edit follower, edit seen)
  expect seen == read_afresh()
}

test "a read that fails loses no entry and repeats none" {
  io.save("log", sample("a").framed())
  var follower = Follower.new(), seen = List<Entry>()
  _ = follow(edit follower, edit seen)
  io.open_to_write("log").add(concat([sample("b").framed(), sample("c").framed()]))

  _ = simulate(() => follow(edit follower, edit seen) catch _ { false })
  _ = follow(edit follower, edit seen)
  expect seen.size == 3 and seen == read_afresh()
}
