#!/bin/sh
# A writer is frozen partway through its record, and then killed.
set -eu
. "$(dirname "$0")/helpers.sh"

expect_exit 0 "$PROGRAM" add log boarding --id a1 --pilot Ann --ship Skua
expect_text out 'confirmed a1 at byte 0'

is_being_written() { "$PROGRAM" check log | grep -q 'being written at byte 154'; }

# While it's frozen, readers go on, and other writers are told who it is.
"$PROGRAM" add log boarding --id b1 --pilot Bo --ship Tern --dribble 60s &
stalled=$!
trap 'kill -KILL $stalled 2> /dev/null || true' EXIT
eventually is_being_written
kill -STOP "$stalled"
expect_exit 3 "$PROGRAM" add log berthing --id a2 --pilot Ann --ship Skua --wait 200ms
expect_text err "process $stalled has the lock"
is_being_written

# Once it's killed, its record is a fragment, and the retry is added once.
kill -KILL "$stalled"
wait "$stalled" || true
trap - EXIT
expect_exit 0 "$PROGRAM" check log
expect_text out 'fragment at byte 154'
expect_exit 0 "$PROGRAM" add log boarding --id b1 --pilot Bo --ship Tern
expect_exit 0 "$PROGRAM" add log boarding --id b1 --pilot Bo --ship Tern
expect_text out 'already recorded'
expect_exit 0 "$PROGRAM" check log
expect_text out '2 movements, 1 fragment, 0 damaged stretches'
