# Notes

## Open questions
- **What is a departure?** SPEC.md names boardings, berthings and departures, and asks who is
  aboard. Here a departure is the *pilot* leaving the ship, and a berthing leaves the pilot aboard.
  If the owner means the *ship* leaving its berth, the log needs a fourth kind for the pilot's
  leaving.
- **How is a retry known from a new movement?** By an id that whoever records it has to give, such
  as the number of the pilot's slip. The program never makes one up, since a person who repeated
  the command would get another, and the movement would appear twice.
- **Does "append-only" allow a writer to take back its own unconfirmed record?** It does so here,
  only when the disk refuses the write or the flush. Otherwise a retry would confirm bytes that
  aren't on the disk. If the disk refuses that too, rule 1 can break (README.md, Limits).
  Closing that hole means writing the log's end again, or copying the log, after a disk error.
- **Should a log that has lost its end count as damaged?** It reads as if a writer had been killed,
  so `check` exits with 0, and confirmed movements are missing with no warning. So does a record
  whose last byte has become RS. Telling them apart needs a second file that says how much was
  confirmed, and SPEC.md asks for one file.
- **Should a late retry put a pilot back aboard?** If a boarding fails, the pilot records the
  departure, and the boarding is then retried, the board shows them aboard. The alternative is for
  each movement to give its own time, and for the board to go by that.
- **Should names and ids that look alike match?** `Nordic  Star` with two spaces, `IŞIK` for `Işık`,
  or a pasted name with a zero-width space or a byte-order mark is another name, so its departure
  leaves the pilot aboard. An id with such a character is another id, so a retry that's typed by
  hand appears twice. The alternative is to refuse or ignore those differences, or to list the
  pilots.
- **Will other programs lock the log, as a backup may?** A lock on all of it hides the last movement
  from `list` and `aboard` while it's held (README.md, Limits). They could warn whenever they leave
  a record out, but would then also do so during ordinary writes.

## Rules that must always hold
1. A movement that was confirmed is never lost, whoever is killed and even if the power fails.
2. A movement that I retry appears only once.
3. A record that's still being written is never called abandoned, and one that was abandoned is
   never waited for or shown as a movement.
4. Nothing that I type in a remark can pass for a record.
5. Damage is reported with its position, and every good record after it can still be read.
6. The dispatcher sees each pilot once, aboard the ship that the log last put them on and no other,
   however the names were spaced or pasted.
7. A stalled program can't leave me waiting without an answer, and no reader can hold me up.
8. Every movement that could be read before can still be read, with its text unchanged.
9. If `list` or `aboard` leaves out a confirmed movement because of a lock, I'm told.

## Other rules that a user would notice
- A command whose output or errors are sent to its own log does nothing, and exits with 2.
- `add` ignores Ctrl-Z, so that nobody suspends it by accident while it has the lock.
- `add` confirms nothing if the log is renamed, removed or replaced during its write. A writer that
  was still waiting for its turn adds to the file that has the name by then.
- The order of the log decides who is aboard, and not the times in it. A movement that's first
  written by a late retry counts as happening then.
- No movement is refused for what the board says. A boarding or a berthing puts the pilot on that
  ship and off any other, and a departure from a ship that they aren't on changes nothing.
- A retry has to match exactly, even where the board would match its names. How the log's JSON
  spells the text doesn't matter.
- On the board, a dot above an i counts as nothing, since `İ` can also be typed as `I` and that dot.
- `watch` keeps running while the log is missing or unreadable, and says so. It reads the log again
  from the start if it's replaced, cut, damaged or restored, and mentions a slow writer after a
  second.
