# Notes

## Open questions
- **Should `a1` count as a retry of an older record whose id is `a1` and an invisible character?**
  It doesn't, since a retry has to match exactly, so that movement would appear twice (README.md,
  Limits). It only concerns records from before `add` refused such ids.

## Rules that must always hold
1. A movement that was confirmed is never lost, whoever is killed and even if the power fails.
2. A movement that I retry appears only once.
3. A record that's still being written is never called abandoned, and one that was abandoned is
   never waited for or shown as a movement.
4. Nothing that I type in a remark can pass for a record.
5. Damage is reported with its position, and every good record after it can still be read.
6. The dispatcher sees each pilot once, aboard the ship that the log last put them on and no other,
   however the names were spaced or pasted.
7. A stalled program can't leave me waiting without an answer, and no reader can hold me up.
8. Every movement that could be read before can still be read, with its text unchanged.
9. If `list` or `aboard` leaves out a confirmed movement because of a lock, I'm told.

## Other rules that a user would notice
- A command whose output or errors are sent to its own log does nothing, and exits with 2.
- `add` ignores Ctrl-Z, so that nobody suspends it by accident while it has the lock.
- `add` confirms nothing if the log is renamed, removed or replaced during its write. A writer that
  was still waiting for its turn adds to the file that has the name by then.
- A departure is the pilot leaving the ship, and a berthing leaves the pilot aboard.
- The order of the log decides who is aboard, and not the times in it. A movement that's first
  written by a late retry counts as happening then.
- No movement is refused for what the board says. A boarding or a berthing puts the pilot on that
  ship and off any other, and a departure from a ship that they aren't on changes nothing.
- A retry has to match exactly, even where the board would match its names. How the log's JSON
  spells the text doesn't matter.
- On the board, a dot above an i counts as nothing, since `İ` can also be typed as `I` and that dot.
- `watch` keeps running while the log is missing or unreadable, and says so. It reads the log again
  from the start if it's replaced, cut, damaged or restored, and mentions a slow writer after a
  second.
