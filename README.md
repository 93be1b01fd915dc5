# harborlog

A log of pilots' boardings, berthings and departures, in one file that many Linux processes add to
and follow at once, with no server. A writer can be killed at any point. The next one carries on
after what it left, and readers step past that.

## Running it

Build it with `stet release -o out/harborlog`, and put `out` on your PATH.

    harborlog add harbor.log boarding --id 0106-ann-1 --pilot Ann --ship Skua --remark "port ladder"
    harborlog add harbor.log berthing --id 0106-ann-2 --pilot Ann --ship Skua --place B4
    harborlog aboard harbor.log    # which pilot is aboard which ship
    harborlog watch harbor.log     # the same, live, with the latest entries. Ctrl-C ends it
    harborlog add harbor.log departure --id 0106-ann-3 --pilot Ann --ship Skua
    harborlog list harbor.log      # every movement. --json keeps its text exactly
    harborlog check harbor.log     # the position of every fragment and all damage
    harborlog drill drill.log      # kills writers at random on a new log, and checks the result

`add` prints `confirmed` once the movement is on the disk. **If you don't see that, run the same
command again.** The id is how a retry is known, so give each movement one that the log has never
had. Everyone who adds needs permission to write the file, and a new one follows the umask.

`list` prints the time in UTC, id, kind, pilot, ship, place and remark, with tabs between them.

| Exit code | Meaning |
|-|-|
| 0 | Done, or confirmed. Fragments aren't errors |
| 1 | The log has damage, and the rest was read. Or the drill found a fault |
| 2 | A wrong command line, an unreadable log, or a drill that couldn't run |
| 3 | Not confirmed, so retry with the same id. The same goes for any code not listed here |
| 4 | Not recorded, because a different movement has that id |

## How it works

- **Framing.** A record is the byte RS (0x1e), the payload's size and CRC-32 as eight lower-case hex
  digits and a space each, the payload as JSON, and LF. JSON escapes RS and LF, so a reader finds its
  footing at the next RS. The beginning of a record is a *fragment*, and anything else is *damage*.
- **Writing.** A writer takes an flock on the log, looks for its id, appends, flushes, unlocks and
  confirms. With a million movements, that takes about 0.2 s.
- **Unfinished or abandoned?** A writer also locks its record's first byte until the flush is over,
  and the kernel drops that lock if it dies. Readers ask whether that byte is locked, so they need
  no timeout, and hold nobody up.
- **A stalled lock holder** keeps its lock, since it could wake and write. Other writers give up
  after `--wait` (10 s) and name its process, which is safe to kill.
- **The drill** runs real writers that write in parts, freezes and kills them, and retries them.
  Every remark in it holds a forged record. A reader follows along, and has to agree with the
  finished log.

## What's proved

- A framed movement reads back as itself. A frame that's cut short anywhere is judged a fragment,
  and a frame with one changed byte is judged damaged. If that byte has become RS or LF, the frame
  is cut in two first, and what's reported then is only tested.
- When bytes are cut into pieces, each record among them is a piece by itself, whatever is around
  it. No record begins inside another or inside its fragment. This needs a payload with no RS or
  LF, which is checked on every write.
- `add` confirms only after a flush that follows its last write. It writes only if a search for the
  id found nothing, and otherwise confirms only if what it found is the same movement. The search
  itself, and what a flush survives, are only tested.
- Reading the log changes no file and takes no lock. A record is only called unfinished if its
  first byte was found locked. That a live writer's record is never called abandoned is only tested.
- A boarding or a berthing puts the pilot on that ship, a departure from it takes them off, and
  nobody else moves. Matching names and printing the board are only tested.

## What's only tested

On a simulated machine, writers run at once under kills, power cuts and disk errors, and nothing
confirmed may be lost or repeated. Tests there also cover reading a file in windows, the positions
of damage, stalled writers and the live view. The scripts in test/ run the drill, a frozen writer
and a million movements on a real disk.

## Limits

- If the disk fails a flush, the writer takes its own unconfirmed bytes back. If it can't, because
  that fails too, it's killed just then, or a killed writer left them, they still read as good.
  They and the next 4 KB may then be lost at a restart, even if confirmed since. So after a disk
  error, copy the log to a new file on a sound disk, and use that.
- Damage that leaves just what a killed writer could have, as when someone cuts the log short, is
  reported as a fragment.
- While the disk is refusing writes, a reader could take a live writer's record for a finished or an
  abandoned one. That needs two writers to take their bytes back, and the next to put as many there,
  each time between two of the reader's system calls. A later reading is right.
- `watch` doesn't notice damage to a part that it has already read. `check` does.
- The log has to be on a local disk. A reader holds the longest line of it in memory.
