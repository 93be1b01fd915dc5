#!/bin/sh
# A writer whose log is renamed or removed under it confirms nothing.
set -eu
. "$(dirname "$0")/helpers.sh"

has_grown_past() { [ "$(wc -c < log)" -gt "$1" ]; }

expect_exit 0 "$PROGRAM" add log boarding --id a1 --pilot Ann --ship Skua
for interference in 'mv log log.old' 'rm log'; do
  size=$(wc -c < log)
  "$PROGRAM" add log departure --id r1 --pilot Bo --ship Tern --dribble 2s > out 2> err &
  writer=$!
  eventually has_grown_past "$size"
  $interference
  code=0
  wait "$writer" || code=$?
  [ "$code" = 3 ] && [ ! -s out ] || { echo "after $interference: $code $(cat out)"; exit 1; }
  expect_text err 'not confirmed'
  : > log
done
