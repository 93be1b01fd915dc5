# harborlog

harborlog keeps a harbor's log of pilots' boardings, berthings and departures, and shows the
dispatcher which pilot is aboard which ship. The log is one file on a Linux computer. Many people
and scripts can add to it and follow it at once, with no server. If a writer is killed partway, the
next one carries on after the fragment that it left, and readers step past that.

## Trying it

Build it with `stet release -o out/harborlog`, and put the `out` folder on your PATH. Then run these
commands in an empty folder. They record that Ann boarded Skua two hours ago, berthed it and left,
and that Bo has just boarded Tern.

```sh
harborlog add harbor.log boarding --id 20270106-ann-1 --pilot Ann --ship Skua --ago 2h
harborlog add harbor.log berthing --id 20270106-ann-2 --pilot Ann --ship Skua --place B4 --ago 45m
harborlog add harbor.log departure --id 20270106-ann-3 --pilot Ann --ship Skua --ago 20m
harborlog add harbor.log boarding --id 20270106-bo-1 --pilot Bo --ship Tern --remark "port ladder"
harborlog aboard harbor.log
```

Each movement is confirmed, and the *board* then shows that only Bo is aboard. Its time comes from
your own clock, in UTC, and the positions can differ by a few bytes.

```text
confirmed 20270106-ann-1 at byte 0
confirmed 20270106-ann-2 at byte 194
confirmed 20270106-ann-3 at byte 390
confirmed 20270106-bo-1 at byte 585
PILOT  ABOARD  LATEST    PLACE  TIME
Bo     Tern    boarding         2027-01-06T09:30:00Z
```

`add` prints `confirmed` once the movement is on the disk. **If you don't see that, run the same
command again.** It won't be recorded twice, because its id marks it as a retry. So give each
movement an id that the log has never had. The ids above have the whole date in them for that
reason.

| Command | What it does |
|-|-|
| `harborlog add LOG KIND …` | It records a boarding, a berthing or a departure. |
| `harborlog aboard LOG` | It prints which pilot is aboard which ship. |
| `harborlog watch LOG` | It shows that board live, with the latest entries, until you press Ctrl-C. |
| `harborlog list LOG` | It prints every movement. |
| `harborlog check LOG` | It prints the position of every fragment and all damage. |
| `harborlog drill NEW_LOG` | It kills writers at random on a new log, and checks what they leave. |

Give any of them `--help` to see its options. No command takes an option with a value twice.

| Exit code | Meaning |
|-|-|
| 0 | The command is done, or the movement is confirmed. Fragments aren't errors. |
| 1 | The log has damage, and the rest was read. Or the drill found a fault. |
| 2 | The command line is wrong, a time is in the future, the log can't be read or is where the output goes, or the drill couldn't run. |
| 3 | The movement isn't confirmed, so retry with the same id. The same goes for any code not listed here. |
| 4 | The movement isn't recorded, because a different one has that id. |

## Using it

### Adding a movement

An id has to be one word, with no invisible character, and the name of a pilot or a ship needs a
visible one. The id, names, place and remark have to be UTF-8, though the log's file name needn't
be.

Everyone who adds needs permission to write the file, and a new one follows the umask. In a folder
such as /tmp, they also have to own it.

### Giving a time

A movement's *time* is when it was recorded, unless `add` is given one by `--at TIME` or by
`--ago SPAN`, which can't be used together. A new movement can't be later than the station's clock.
Times are compared in whole seconds. The log and `list --json` have a given time inside the
movement, as `"at":"2025-03-04T03:10:00Z"`, whichever option gave it.

- A TIME is `2025-03-04T03:10`, with optional seconds (`:45`), and then `Z` or an offset such as
  `+01:00` or `-03:30`.
- A SPAN is whole hours, whole minutes or both, as in `2h`, `90m` or `1h30m`, from `1m` to `24h`.
  The movement's time is exactly that long before it's recorded.

A retry has to give the same instant, however it's written, or none if the first gave none. Its SPAN
counts back from when the movement was recorded, so **retry with the same SPAN**, however late.

### Listing movements

`list` prints the movement's time, id, kind, pilot, ship, place, remark and when it was recorded,
with tabs between them. Times are shown in UTC. It keeps the log's order, unless it's given
`--from TIME`, `--to TIME` or both. Then it prints just the movements from the first time up to but
not including the second, sorted by time, with ties in the log's order. An empty or backward period
prints none. Damage anywhere in the log is reported, whatever time or period is asked for. With
`--json`, it prints each record as a line of JSON, which keeps its text exactly.

`list` and `aboard` never wait for a lock. If one makes them leave out the log's last record, they
give its position on standard error, and the exit code is the same.

### The board

The board goes by the movements in order of time, and by the log's order where times are equal. So a
departure that's typed before its boarding still ends it. In case the clock was set back, a movement
with no given time counts as no earlier than any of that pilot's before it in the log, though its
own time is shown. `aboard LOG --at TIME` prints the board made from just the movements whose time
is TIME or earlier, and that TIME may be in the future.

On the board, names of pilots and of ships match whatever their case, and however an accented letter
is encoded. Invisible characters (Unicode's default-ignorable ones) count as nothing. With those
gone, any run of white space counts as one space between words, and as nothing at either end. `I`,
`i`, `İ` and `ı` count as one letter. Names are stored and shown as they were typed.

## How it works

- **Framing.** A record is the byte RS (0x1e), the payload's size and CRC-32 as eight lower-case hex
  digits and a space each, the payload as JSON, and LF. JSON escapes RS and LF, so a reader finds
  its footing at the next RS. The beginning of a record is a *fragment*, and anything else is
  *damage*. So a fragment's payload is UTF-8, which may stop inside a character, and it has no byte
  below 0x20 but tab and CR, which JSON takes for white space.
- **Writing.** A writer takes an flock on the log, looks for its id, appends, flushes, unlocks and
  confirms. With a million movements, that takes about 0.1 s.
- **Unfinished or abandoned?** A writer also locks its record's first byte until the flush is over,
  and the kernel drops that lock if it dies. Readers ask whether that byte is locked, so they need
  no timeout, and hold nobody up.
- **A stalled lock holder** keeps its lock, since it could wake and write. Other writers give up
  after `--wait` (10 s) and name its process, which is safe to kill.
- **The board** reads the log once, and never sorts it. For each pilot it keeps the latest boarding
  or berthing, and any departures after that.
- **The live view** is drawn over itself about once a second on a terminal, without clearing it
  first. So it's back within two seconds of whatever disturbed the screen, and doesn't flicker.
- **The drill** runs real writers that write in parts, freezes and kills them, and retries them.
  Every remark in it holds a forged record. A reader follows along, and has to agree with the
  finished log.

## What's proved

Stet's compiler proves claims about the code for every input, while a test tries only some. Each
promise below is followed by the part of it that's proved, and the part that's only tested. These
gaps apply to all of them:

- The proofs trust the kernel's locks and flushes, and Stet's libraries for files, JSON and Unicode.
  They suppose that calls return, and that the part of the log being read doesn't change meanwhile.
- Reading the command line is only tested, including a TIME or a SPAN. So is working out a record's
  time, and so is getting what a reader finds to the board and onto the screen.
- That a command succeeds when nothing is wrong is only tested.

### Writing

- **A confirmed movement is never lost.** `add` confirms only after it has written your movement or
  found it in the log, and then flushed the log. Adding a record, or part of one, loses no other and
  makes up none. Readers change no file, and a writer only appends, or takes back its own bytes.
  It's only tested that a flushed log and its name outlast a power cut, and a failing disk can break
  this promise (see Limits).
- **A retry appears only once.** `add` writes only if it has searched the whole log while holding
  the lock, and found no record with the id. The search finds one exactly when a reader would. No id
  that's written has an invisible character, and each name has a visible one. It's only tested that
  an id is recognized however another program spelled it in JSON. For `add`'s own records, that's
  checked on every write.
- **A movement has just the text that you gave.** An id, a name, a place or a remark is taken byte
  for byte if it's UTF-8, and otherwise refused, and `add` records just those texts. It's only
  tested that each option gets the right argument, and is refused if it's given twice.
- **Nothing in a remark can pass for a record.** A record reads back as the movement that was
  written, and no other record begins inside it, even if it's cut short. This needs its JSON to have
  no RS or LF, which is checked on every write.
- **No new movement is in the future.** `add` writes no movement whose time is later than the time
  at which it's recorded. It's only tested that this is taken from the station's clock, and that a
  retry is confirmed whatever the clock says.
- **`--ago` is exact.** The movement that `add` writes or confirms has a time exactly the SPAN
  before it was recorded, in whole seconds. A retry that finds that record isn't refused as a
  different movement.

### Reading

- **A record that's being written is told from an abandoned one.** A writer locks its record's first
  byte before it writes, and a reader calls a record unfinished only if it found that byte locked.
  It's only tested that a reader never takes a live writer's record for a finished or abandoned one.
- **A fragment is told from damage.** A record that's cut short anywhere, even inside a letter, is
  taken for a fragment, and never for a movement or damage. This needs its payload to be UTF-8 with
  no byte below 0x20 but tab and CR, which `add` checks on every write. No fragment has a zero, 0xFF
  or any other byte that JSON in UTF-8 never has. It's only tested that its bytes are also in an
  order that UTF-8 allows. A record with one changed byte can't pass for a mere fragment or two,
  unless its last byte has become RS.
- **Damage is reported with its position, and what follows can be read.** A reader accounts for
  every byte once, in order, up to any record that's still being written. Each record or fragment
  that it finds is really at that position, and none is hidden in what it calls damage. `watch`
  never resumes in the middle of a record. It's only tested that it notices a log that's been
  replaced, damaged or restored.
- **A stalled program can't leave you without an answer.** Readers take no lock, and a writer asks
  for its lock with the limit in `--wait`. It's only tested that it then gives up in time, and
  another program's lease can hold it up for longer (see Limits).
- **You're told if a lock hides a movement.** If `list` or `aboard` stops short of the log's end, it
  gives that position on standard error, unless the command fails.
- **A command reads only its log and /proc/locks.** The second says who holds the lock. A command
  line that's wrong, or asks for help, opens no file at all. This leaves out asking whether a file
  exists or which file a name leads to, and what Stet's runtime reads about the machine. What a
  command may open for writing is limited by package.stet, and checked as it runs.

### The board

- **The board has each pilot once, on the right ship.** It has exactly the pilots whose latest
  boarding or berthing has no later departure from that ship, in the board's order as described
  above. `aboard --at` uses no movement from after its TIME. Matching names is only tested.
- **The order of typing doesn't matter if you give times.** If each of a pilot's movements has a
  different given time, the board shows the same for that pilot in whatever order they're typed, now
  or for any past moment. If none of them has a given time, the board takes them in the log's order,
  whatever the clock did.

## What's only tested

These promises have tests, but no proof:

- **Nothing that a command prints ends up in its log.** A script sends each command's output there,
  with each kind of slip at each word, and with `--help`.
- **Older logs still read,** with their text unchanged.
- **The live view comes back after it's disturbed,** doesn't flicker, and leaves the terminal
  working. That's tried on an emulated terminal.

On a simulated machine, writers run at once under kills, power cuts and disk errors. Nothing
confirmed may be repeated, and nothing may be lost outside the first of the limits below. Writers
also act between any two of a reader's calls, and readers are frozen at each of theirs. Other tests
cover the exact report for a changed byte, stalled writers, a log that's renamed, removed or
replaced during a write, a log that's changed or copied in under the live view, names that are typed
in many ways, the forms of a TIME, the periods that `list` prints, and the boards that `aboard` and
`watch` print, at any width.

On a real disk, scripts try the example above, the drill, a frozen writer, another program's lock,
Ctrl-Z, a log that's moved and a million movements, in and out of order. The code and the claims
share one description of a frame's header, so Python also reads and writes logs there by the
description in How it works.

## Limits

### The disk and the file

- If the disk fails a flush, the writer takes its own unconfirmed bytes back. If it can't, because
  that fails too, it's killed just then, or a killed writer left them, they still read as good.
  They, and any record that begins in the next 4 KB, may then be lost even if confirmed since, at a
  restart or whenever the system drops them from memory. So after a disk error, copy the log at once
  to a new file on a sound disk, and use that. If it's too late, `check` shows the zeros that are
  left as damage, and the lost movements can be added again with their ids.
- A writer that may not read the log's folder can't flush a new log's name, and confirms anyway. So
  let writers read it, or create the log beforehand.
- While the disk is refusing writes, a reader could take a live writer's record for a finished or an
  abandoned one. That needs two writers to take their bytes back, and the next to put as many there,
  each time within a few of the reader's system calls. A later reading is right.
- `add` appends to any file that it's given, and a mistyped name starts a new log.
- The log has to be on a local disk. Readers and writers hold its longest line in memory.

### Damage

- Damage that leaves just what writers could have is taken for that. So a log that's cut short ends
  in a fragment, and a record whose last byte has become RS is two fragments. A stray LF completes
  a fragment that lacked only that. A fragment's JSON and checksum aren't examined, so plain text
  that overwrites one, with no LF and within the size in its header, is taken for part of it.
- A record that's in the log twice, as when an older copy is appended, passes `check`.

### Ids

- An old id that's used again with the same words is taken for a retry, so nothing is added.
- Ids are compared exactly. If an older log has an id with an invisible character, `add` refuses
  that id even as a retry, and takes the id without the character for a new one. So look in `list`
  before you type such a movement again.

### Times

- A departure that's timed before its boarding is confirmed, and leaves the pilot aboard. So if you
  type a boarding late, give it a time too.
- After a clock has run ahead, a pilot who had a movement recorded by it can have later movements
  with `--at` or `--ago` count as too early, so that they don't change the board. One with neither
  always counts, but is then taken to be as late as that wrong time.
- `--ago` counts back from the write. So if `add` waits for its turn, or it takes a retry to write
  the movement, its time is later by that delay.
- A record whose `at` isn't a time isn't damage, and reads as a movement with no given time. Only
  another program could write one, so a script that misspells a time in the log itself isn't told.
- If a script writes `recorded` in the log as a number, it's read as milliseconds since 1970.

### Names

- Names match only as described above. `NordicStar` isn't `Nordic Star`, even with a zero-width
  space in it, `Ase` isn't `Åse`, `O’Neill` isn't `O'Neill`, and a Cyrillic `А` isn't a Latin `A`. A
  departure under such a name is confirmed, and leaves the pilot aboard.
- A control character or a Braille blank (U+2800) passes for a name.
- An older log may have U+10FE80 to U+10FEFF in place of bytes that weren't UTF-8. They're shown as
  `�`, and such a name doesn't match the properly typed one. To take that pilot off the board, add
  a departure with the names from `list --json`.

### Other programs' locks

- A lock that another program takes on the whole log with fcntl or lockf looks like a writer's.
  While it's held, readers leave out the last record or fragment, and any damage after it, and say
  so. `check` and `watch` call it a record that's being written.
- Another program's exclusive lockf makes `add` give up at once, whatever `--wait` says.
- Another program's lease on the log, such as a file server's, can hold up a command past `--wait`.
- `add` says "safe to kill" of any holder of the flock, even one that isn't a writer.

### Output that's sent to the log

- A command line that's wrong, or asks for help, may not say which file is the log. So any file that
  it names is taken for the log, and gets no help or complaint. The command's name doesn't count.
  Nor does an id, pilot, ship, place or remark, unless an option comes straight after the command.
- A command can still print into a log whose name is left out or misspelled, or through another
  program, as by `| tee -a`. And the shell itself empties a log that's named after a single `>`.

### The live view and large logs

- A very long name pushes the ships off the live view.
- `watch` takes a checksum of the whole log at each look, which is at least once a second. With a
  million movements, that's about 25 ms. While a backup is being copied in, it shows the part so
  far. It goes on drawing if it's put in the background, so send it to a file to run it there.
- The board remembers every pilot in the log, and the ships that each has left since their latest
  boarding or berthing, since a movement that's typed later may need them. That's about 3 MB in all
  for a million ordinary movements, but 90 MB if all are departures from different ships, and 180 MB
  if they name half a million pilots. With a period, `list` holds all the lines that it will print.

## Working on it

`stet prove --thorough` proves the claims, and `stet test --thorough --scripts` runs the tests.
NOTES.md has the rules that a change has to keep.

| To change | Start in src/ at |
|-|-|
| An option, or what a command prints | command_line, commands, report and own_output |
| What `add` accepts, and how it writes | new_movements and writer |
| What a log may hold | movements, frame and payload_text |
| How the log is read | reader, in_flight, scan and pieces |
| Who is aboard | board, whereabouts and names |
| The live view | watch and live/ |

A module's own tests are beside it. Those in src/scenes/ run the whole program on a simulated
machine, with a file for each subject, and the scripts in test/ run the built program.
