# Reviews

## 2027-01-06, at 0deaa80

Two small bugs. Neither loses or repeats a confirmed movement.

### Bugs

**1. A wrong command line prints into the log, and damages it.**

    harborlog add o.log boarding --id 1 --pilot Ann --ship Skua
    harborlog add o.log departure --id 2 --pilot Ann --ship Skua --ago 20 >> o.log 2>&1
    harborlog check o.log

- Right answer: the second command exits with 2, and the log is unchanged. NOTES.md says that "a
  command whose output or errors are sent to its own log does nothing", and that's what happens with
  `--ago 20m`.
- What it did: it exited with 2, but its complaint about `--ago` went into the log. `check` says
  `DAMAGE at byte 153 (105 bytes)`, and from then on `check` and `aboard` exit with 1.
  `harborlog list o.log --help >> o.log` damages the log too, and exits with 0.

**2. A name that isn't UTF-8 is confirmed as other text, and its pilot stays aboard.** A script that
reads a Latin-1 file could give one. In bash:

    harborlog add j.log boarding --id 1 --pilot $'J\xf6rn' --ship Skua
    harborlog add j.log departure --id 2 --pilot Jörn --ship Skua
    harborlog add j.log boarding --id 3 --pilot Jörn --ship Tern
    harborlog aboard j.log

- Right answer: the first command is refused with exit 2, as it is for such an id, or else the board
  has Jörn once, on Tern. README.md says that names match "however an accented letter is encoded"
  and are "stored and shown as they were typed", and rule 6 has each pilot on the board once.
- What it did: all three were confirmed with no warning, and the board has `Jörn` on Tern and `J�rn`
  on Skua. The log and `list --json` have the private-use character U+10FEF6 in place of the `ö`.
  A remark is changed in the same way.

### For the owner to decide

Each of these was tried. They look deliberate, but could hurt a user.

- **A log that has lost its end passes `check`.** Cut the last byte off a departure, or change it to
  RS. The pilot is aboard again, `aboard` gives no warning, and `check` shows only fragments and
  exits with 0.
- **After two disk errors, a retry confirms what may not be on the disk.** With the flush and the
  take-back both made to fail, `add` exited with 3, and its retry said "already recorded". README.md
  says to copy the log then, but the message says only to retry. No power cut was tried.
- **A departure that's earlier than its boarding is confirmed, and the pilot stays aboard.** `--ago`
  makes this easy: type a forgotten boarding with no time, and then the departure with `--ago 20m`.
- **One movement recorded by a clock that ran ahead stops `--ago` and `--at` from moving that
  pilot**, until that time comes. After one a year ahead, a boarding with `--ago 1m` was confirmed,
  and the board said "No pilot is aboard."
- **A script's `"at":"2025-03-04T03:10Z"` in the log is silently ignored**, though `--at` takes that
  very text. So is any `at` without seconds. A boarding with it, recorded at 09:00, left the pilot
  aboard after a departure at 04:00, and `check` found nothing.
- **`O’Neill` isn't `O'Neill`**, so a departure under a pasted name leaves the pilot aboard. And a
  control character or a Braille blank (U+2800) is enough for a name.
- **An older log's id with a zero-width space** is recorded again when it's typed without one.
- **Under another program's lockf**, `aboard` leaves out the last movement, warns and exits with 0,
  and `check` calls it a record that's being written. If the lock is exclusive, `add` exits with 3 at
  once, whatever `--wait` says.
- **`add` calls any holder of the flock "safe to kill"** if it's stuck, even one that isn't a writer.
  That wouldn't be true of a restore that runs under `flock`.
- **A retry of `--ago 20m` as `21m` gets exit 4.** This is the open question in NOTES.md.

### Tried, and found right

- The edges of SPAN and TIME, values that look like options, and other programs' odd times.
- 600 movements with `--ago`, each added twice by 8 writers that were killed at random. Each was
  listed once with its exact SPAN, and `watch` printed the same. The drill passed with 1 and 16.
- `aboard` and `aboard --at` against a separate model, on 1,500 random logs with many ties and a
  clock that goes back. Names in other cases and forms, over 19,000 characters. Forged records and
  control characters in remarks.
- A log that's a pipe, a device, a folder or behind a link, closed or full output, a limit on file
  size, a failed flush, a stalled writer, and megabytes of RS or LF.
- `watch` on a terminal and off one, while the log was missing, moved, damaged, restored and cut.
- A million movements whose names have JSON escapes. Each command took about a second or less. Of
  20 writers started at once there, two ran out of `--wait`, and said so.

## 2027-01-06, a second look, at f481022

Two more small bugs. The code hasn't changed since the review above, so its two are still open.

### Bugs

**3. Zeros after a fragment can hide a lost movement, and no damage is reported.** The first
`truncate` stands for a killed writer. The other two turn the log's end into zeros, as a disk error
can, and leave its size as it was.

    harborlog add z.log boarding --id 1 --pilot Ann --ship Skua
    harborlog add z.log boarding --id 2 --pilot Bo --ship Tern --remark "$(seq -s ' ' 150)"
    truncate -s 250 z.log
    harborlog add z.log departure --id 3 --pilot Ann --ship Skua
    truncate -s 200 z.log; truncate -s 404 z.log
    harborlog check z.log
    harborlog aboard z.log

- Right answer: both report damage with its position, and exit with 1 (rule 5). README.md's first
  limit is about a disk error after a killed writer, and says that "`check` shows the zeros that are
  left as damage". No writer can leave a zero byte, so the limit on damage that "leaves just what
  writers could have" doesn't cover it.
- What it did: `check` said `fragment at byte 153 (251 bytes): its writer never finished` and
  `0 damaged stretches`. The confirmed departure is gone, `aboard` has Ann on Skua with no warning,
  and both exited with 0. It was the same with a writer that was really killed and zeros from byte
  4096 on, and after a further movement was added. In both, the unfinished record had a long remark.

**4. The live view loses pilots off the screen, and stays that way until the log changes.** In a
terminal of 80 by 24, run `harborlog watch w.log` on a log of 30 boardings by Ann, Bo and Cy. Then
press Enter four times. Or press Ctrl-Z, and run `clear` and `fg`.

- Right answer: the whole board is on the screen, or is back within a second or so. SPEC.md has the
  dispatcher keep this view open to see who is aboard, and a quiet harbor may add nothing for hours.
- What it did: 15 seconds after the Enters, the screen began with Bo's row. Ann's row had scrolled
  off, with the top lines, where any warning of damage goes. After `fg`, there was no board at all
  until the next movement was added.

### For the owner to decide

Each of these was tried, and none is in the list above.

- **An id that's used again for the same words is taken for a retry, however old it is.** README.md's
  own ids, such as `0106-ann-1`, come round every year. With last year's in the log, today's boarding
  of Skua got `confirmed … (already recorded)` and exit 0, and the board said "No pilot is aboard."
- **A log that has the same record twice passes `check`.** Append an older copy to the log, as one
  might to get lost movements back. `list` has them twice, and a pilot who had left is aboard again.
- **An option that's given twice keeps only its last value.** `--ago 1h --ago 30m` is confirmed as
  30 minutes, and `--ago 20 --ago 30m` isn't refused. The same goes for `--ship`.
- **A stalled program with a lease on the log** (`F_SETLEASE`, which file servers can use) held up
  `add --wait 2s` for 45 seconds with no message, until the kernel broke the lease. A write lease
  held up `aboard` as long. Both then answered correctly. Rule 7 could be read to forbid this.
- **A script's `"recorded":1741064400`, in Unix seconds, is read as milliseconds.** The movement is
  listed in January 1970, is missing from its day's sheet, and passes `check`. And a `"remark":null`
  makes a record damage. README.md gives the framing, but not the JSON's members.
- **One very long pilot's name pushes every ship off the live view**, leaving only a `…` on each row.
- **`add` confirms into any file.** A mistyped name starts a new log without saying so, and a text
  file has the record appended to it.

### Tried, and found right

- `list --from --to` against a separate model, on up to 300,000 movements with many ties, fractions
  of a second and times before 1970.
- Paths with `/./`, `..` after a link, chains of links, odd bytes and 255 characters. The edges of
  `--wait` and `--dribble`, and empty values for `--at` and `--ago`.
- Scripts' records with repeated members, lone surrogates, a leap second and 100,000 nested lists.
- 300 writers started at once, and three adding without a pause to a million movements for 45
  seconds. All were confirmed. `list` piped into a loop that adds to the same log.
- The drill with 4 to 200 writers. It was interrupted or killed 60 times, and left no writer behind.
- The board after one pilot left 400,000 ships and then did 300,000 jobs, and with names of 60,000
  combining marks. Each took under a second.

No power cut or second user was tried.

## Since then

Bugs 1 to 4 are fixed, and an option with a value that's given twice is refused. The owner has
decided that a retry with another SPAN gets exit 4. The other gaps above are as they were.
