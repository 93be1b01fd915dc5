#!/bin/sh
# Runs the built program, $PROGRAM, on a real disk.
set -eu

# Runs a command, saves what it prints in the files out and err, and checks its exit code.
expect_exit() {
  expected_code=$1
  shift
  code=0
  "$@" > out 2> err || code=$?
  if [ "$code" != "$expected_code" ]; then
    echo "$*: expected exit code $expected_code, but got $code: $(cat out err)"
    exit 1
  fi
}

expect_text() {
  grep -qF -- "$2" "$1" || { echo "expected '$2' in $1, but got: $(cat "$1")"; exit 1; }
}

expect_exit 0 "$PROGRAM" add log boarding --id a1 --pilot Ann --ship Skua
expect_text out 'confirmed a1 at byte 0'

# Real arguments needn't be UTF-8. A log's name can be in Latin-1, but a movement's text can't.
latin_1=$(printf 'J\366rn')
expect_exit 2 "$PROGRAM" add "$latin_1" boarding --id j1 --pilot "$latin_1" --ship Skua
expect_text err '--pilot has to be UTF-8'
[ ! -e "$latin_1" ]
expect_exit 0 "$PROGRAM" add "$latin_1" boarding --id j1 --pilot Jörn --ship Skua
expect_text "$latin_1" '"pilot":"Jörn"'

# Waits up to 30 seconds for a command to succeed.
eventually() {
  tries=0
  until "$@"; do
    tries=$((tries + 1))
    [ "$tries" -lt 600 ] || { echo "never true: $*"; exit 1; }
    sleep 0.05
  done
}

is_being_written() { "$PROGRAM" check log | grep -q 'being written at byte 154'; }

# A writer is frozen partway through its record. Readers go on, and other writers are told who it is.
"$PROGRAM" add log boarding --id b1 --pilot Bo --ship Tern --dribble 60s &
stalled=$!
trap 'kill -KILL $stalled 2> /dev/null || true' EXIT
eventually is_being_written
kill -STOP "$stalled"
expect_exit 3 "$PROGRAM" add log berthing --id a2 --pilot Ann --ship Skua --wait 200ms
expect_text err "process $stalled has the lock"
is_being_written

# Once it's killed, its record is a fragment, and the retry is added once.
kill -KILL "$stalled"
wait "$stalled" || true
trap - EXIT
expect_exit 0 "$PROGRAM" check log
expect_text out 'fragment at byte 154'
expect_exit 0 "$PROGRAM" add log boarding --id b1 --pilot Bo --ship Tern
expect_exit 0 "$PROGRAM" add log boarding --id b1 --pilot Bo --ship Tern
expect_text out 'already recorded'
expect_exit 0 "$PROGRAM" check log
expect_text out '2 movements, 1 fragment, 0 damaged stretches'

# The live view doesn't print into the log, where it would report its own lines as damage for ever.
cp log before
code=0
timeout 2 "$PROGRAM" watch log >> log 2> err || code=$?
cmp log before
[ "$code" = 2 ]
expect_text err 'the output would go into the log'

# Nor does any other command, by either stream, whatever name the log is reached by. This log has
# damage, so that there's something to warn of.
{ cat log; echo junk; } > damaged
cp damaged before
ln damaged hard
ln -s damaged soft
for command in list aboard check watch drill 'add --id c1 --pilot Cy --ship Skua'; do
  case $command in add*) kind=boarding ;; *) kind= ;; esac
  for name in damaged hard soft; do
    for streams in '>> damaged' '2>> damaged' '>> damaged 2>&1'; do
      expect_exit 2 sh -c "exec timeout 2 \"\$PROGRAM\" $command $name $kind $streams"
      cmp damaged before
    done
  done
done

# Nor does a command line that's wrong, or that asks for help.
cp log before
for slip in \
  'add log departure --id 2 --pilot Ann --ship Skua --ago 20 >> log 2>&1' \
  'list log --help >> log' \
  'ad log 2>> log'
do
  expect_exit 2 sh -c "exec \"\$PROGRAM\" $slip"
  cmp log before
done

# Ctrl-Z doesn't suspend a writer. The kernel drops that signal for an orphaned process group, so
# Python gives the writer a group of its own, as a shell does.
python3 - <<'PYTHON'
import os, signal, subprocess, time
size = os.path.getsize("log")
command = "add log berthing --id z1 --pilot Bo --ship Tern --dribble 500ms".split()
writer = subprocess.Popen(
    [os.environ["PROGRAM"], *command], stdout=subprocess.PIPE, preexec_fn=os.setpgrp
)
try:
    while os.path.getsize("log") == size and writer.poll() is None:
        time.sleep(0.01)
    writer.send_signal(signal.SIGTSTP)
    printed, _ = writer.communicate(timeout=30)
    assert (writer.returncode, printed) == (0, b"confirmed z1 at byte %d\n" % size)
finally:
    writer.kill()
PYTHON

has_grown_past() { [ "$(wc -c < log)" -gt "$1" ]; }

# A writer whose log is renamed or removed under it confirms nothing.
for interference in 'mv log log.old' 'rm log'; do
  size=$(wc -c < log)
  "$PROGRAM" add log departure --id r1 --pilot Bo --ship Tern --dribble 2s > out 2> err &
  writer=$!
  eventually has_grown_past "$size"
  $interference
  code=0
  wait "$writer" || code=$?
  [ "$code" = 3 ] && [ ! -s out ] || { echo "after $interference: $code $(cat out)"; exit 1; }
  expect_text err 'not confirmed'
  : > log
done
