# Notes

## Rules that must always hold
1. A movement that was confirmed is never lost, whoever is killed and even if the power fails.
2. A movement that I retry appears only once, however I write its time.
3. Each part of the log is taken for what it is. A record that's still being written is never called
   abandoned. What a killed writer leaves is a fragment, and is never waited for, shown as a
   movement or called damage. Bytes that no writer could have left are damage, which is reported
   with its position, and every good record after it can still be read.
4. Nothing that I type in a remark can pass for a record.
5. A movement is recorded with just the text that I gave, or it's refused.
6. No new movement has a time that's later than the station's clock, and one that I give with
   `--ago` has a time exactly that long before it was recorded.
7. The dispatcher sees each pilot once, aboard the ship that their movements, in order of time, last
   put them on and no other, however the names were spaced or pasted. So if each of my movements has
   a different given time, the board is the same in whatever order they're typed, now and for any
   past moment.
8. A stalled program can't leave me waiting without an answer, and no reader can hold me up. If
   `list` or `aboard` leaves out a confirmed movement because of a lock, I'm told.
9. Nothing that a command prints ends up in the log that it names.
10. Every movement in an older log can still be read, with its text unchanged.

## Other rules that a user would notice

### Adding
- `add` ignores Ctrl-Z, so that nobody suspends it by accident while it has the lock.
- `add` confirms nothing if the log is renamed, removed or replaced during its write. A writer that
  was still waiting for its turn adds to the file that has the name by then.
- A retry has to match exactly, even where the board would match its names. How the log's JSON
  spells the text doesn't matter.

### Times
- A movement with no given time that's first written by a late retry counts as happening then.
- `add` looks for the id before it looks at the clock, so an id that's taken gets exit 4 even with a
  time in the future. A movement that's refused as in the future creates no log.
- A TIME has a capital `T` and `Z`, no `24:00` or leap second, and an offset of at most `23:59`. One
  that's given to `add` has to fall in the years 0 to 9999 in UTC.
- A SPAN's numbers may be zero or begin with zeros, and its minutes may pass 59, as in `0h05m` and
  `1h90m`.

### The board
- A departure is the pilot leaving the ship, and a berthing leaves the pilot aboard.
- No movement is refused for what the board says. A boarding or a berthing puts the pilot on that
  ship and off any other, and a departure from a ship that they aren't on changes nothing.
- In `aboard --at`, a movement that's left out has no effect at all, even on the order of the rest.
  It and `list` choose by a movement's own time, whatever that counts as in the board's order.
- On the board, a dot above an i counts as nothing, since `İ` can also be typed as `I` and that dot.
- `watch` keeps running while the log is missing or unreadable, and says so. It reads the log again
  from the start if it's replaced, cut, damaged or restored, and mentions a slow writer after a
  second.

### Output
- A command whose output or errors are sent to its own log does nothing, and exits with 2. It says
  why on the other stream, unless that's the log too. Help and complaints about the command line are
  held back only if their own stream is the log.
