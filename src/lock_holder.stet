// Finds out who holds the writers' lock, so that a person can end a process that has stalled.
//
// The lock is never taken from a live holder, which could wake and write into someone else's turn.
import io

// This only adds to a message, so it returns none if the system won't say.
pub fn process_id(log: Path) -> Int? {
  stat = try (io.stat(log) catch _ { none })
  locks = io.read_text("/proc/locks") catch _ { return none }
  holder_in(locks, stat.device, stat.inode)
}

// A line of /proc/locks names a file by its device's major and minor numbers, and its inode. A
// waiter's line has an arrow after its number.
fn holder_in(locks: Str, device: Int, inode: Int) -> Int? {
  major = (device >> 8) & 0xfff
  minor = (device & 0xff) | ((device >> 12) & 0xfff00)
  wanted = "{major.hex(2)}:{minor.hex(2)}:{inode}"
  for line in locks.lines() {
    [_, "FLOCK", _, _, process, file, ..] = line.words().list() else continue
    if file == wanted and process.to_int() is some(id) and id > 0 { return id }
  }

  none
}

test "the holder is told from waiters, other kinds of lock and other files" {
  locks = """
    1: OFDLCK ADVISORY  READ -1 fe:00:77 150 150
    2: FLOCK  ADVISORY  WRITE 11 08:01:77 0 EOF
    3: -> FLOCK  ADVISORY  WRITE 12 fe:00:77 0 EOF
    3: FLOCK  ADVISORY  WRITE 13 fe:00:77 0 EOF
    4: FLOCK  ADVISORY  WRITE 14 103:1a2:77 0 EOF
    """
  expect holder_in(locks, 0xfe00, 77) == 13
  expect holder_in(locks, 0x1103a2, 77) == 14
  expect holder_in(locks, 0xfe00, 7) is none
}
