# Reviews

## 2027-01-06, at 0deaa80

Two small bugs. Neither loses or repeats a confirmed movement.

### Bugs

**1. A wrong command line prints into the log, and damages it.**

    harborlog add o.log boarding --id 1 --pilot Ann --ship Skua
    harborlog add o.log departure --id 2 --pilot Ann --ship Skua --ago 20 >> o.log 2>&1
    harborlog check o.log

- Right answer: the second command exits with 2, and the log is unchanged. NOTES.md says that "a
  command whose output or errors are sent to its own log does nothing", and that's what happens with
  `--ago 20m`.
- What it did: it exited with 2, but its complaint about `--ago` went into the log. `check` says
  `DAMAGE at byte 153 (105 bytes)`, and from then on `check` and `aboard` exit with 1.
  `harborlog list o.log --help >> o.log` damages the log too, and exits with 0.

**2. A name that isn't UTF-8 is confirmed as other text, and its pilot stays aboard.** A script that
reads a Latin-1 file could give one. In bash:

    harborlog add j.log boarding --id 1 --pilot $'J\xf6rn' --ship Skua
    harborlog add j.log departure --id 2 --pilot Jörn --ship Skua
    harborlog add j.log boarding --id 3 --pilot Jörn --ship Tern
    harborlog aboard j.log

- Right answer: the first command is refused with exit 2, as it is for such an id, or else the board
  has Jörn once, on Tern. README.md says that names match "however an accented letter is encoded"
  and are "stored and shown as they were typed", and rule 6 has each pilot on the board once.
- What it did: all three were confirmed with no warning, and the board has `Jörn` on Tern and `J�rn`
  on Skua. The log and `list --json` have the private-use character U+10FEF6 in place of the `ö`.
  A remark is changed in the same way.

### For the owner to decide

Each of these was tried. They look deliberate, but could hurt a user.

- **A log that has lost its end passes `check`.** Cut the last byte off a departure, or change it to
  RS. The pilot is aboard again, `aboard` gives no warning, and `check` shows only fragments and
  exits with 0.
- **After two disk errors, a retry confirms what may not be on the disk.** With the flush and the
  take-back both made to fail, `add` exited with 3, and its retry said "already recorded". README.md
  says to copy the log then, but the message says only to retry. No power cut was tried.
- **A departure that's earlier than its boarding is confirmed, and the pilot stays aboard.** `--ago`
  makes this easy: type a forgotten boarding with no time, and then the departure with `--ago 20m`.
- **One movement recorded by a clock that ran ahead stops `--ago` and `--at` from moving that
  pilot**, until that time comes. After one a year ahead, a boarding with `--ago 1m` was confirmed,
  and the board said "No pilot is aboard."
- **A script's `"at":"2025-03-04T03:10Z"` in the log is silently ignored**, though `--at` takes that
  very text. So is any `at` without seconds. A boarding with it, recorded at 09:00, left the pilot
  aboard after a departure at 04:00, and `check` found nothing.
- **`O’Neill` isn't `O'Neill`**, so a departure under a pasted name leaves the pilot aboard. And a
  control character or a Braille blank (U+2800) is enough for a name.
- **An older log's id with a zero-width space** is recorded again when it's typed without one.
- **Under another program's lockf**, `aboard` leaves out the last movement, warns and exits with 0,
  and `check` calls it a record that's being written. If the lock is exclusive, `add` exits with 3 at
  once, whatever `--wait` says.
- **`add` calls any holder of the flock "safe to kill"** if it's stuck, even one that isn't a writer.
  That wouldn't be true of a restore that runs under `flock`.
- **A retry of `--ago 20m` as `21m` gets exit 4.** This is the open question in NOTES.md.

### Tried, and found right

- The edges of SPAN and TIME, values that look like options, and other programs' odd times.
- 600 movements with `--ago`, each added twice by 8 writers that were killed at random. Each was
  listed once with its exact SPAN, and `watch` printed the same. The drill passed with 1 and 16.
- `aboard` and `aboard --at` against a separate model, on 1,500 random logs with many ties and a
  clock that goes back. Names in other cases and forms, over 19,000 characters. Forged records and
  control characters in remarks.
- A log that's a pipe, a device, a folder or behind a link, closed or full output, a limit on file
  size, a failed flush, a stalled writer, and megabytes of RS or LF.
- `watch` on a terminal and off one, while the log was missing, moved, damaged, restored and cut.
- A million movements whose names have JSON escapes. Each command took about a second or less. Of
  20 writers started at once there, two ran out of `--wait`, and said so.
