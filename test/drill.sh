#!/bin/sh
# Runs a drill with the live view open, and compares what that printed with the finished log.
set -eu

"$PROGRAM" watch log > watched &
view=$!
trap 'kill $view' EXIT

"$PROGRAM" drill log --movements 300 > outcome || { cat outcome; exit 1; }
cat outcome
grep -q '^passed' outcome
grep -q '^the log has 300 movements, [1-9][0-9]* fragments\?, 0 damaged' outcome

# Python reads the log by README.md's description of the format, as a second opinion.
python3 - <<'PYTHON'
import json, re, zlib
frames = re.findall(rb"\x1e([0-9a-f]{8}) ([0-9a-f]{8}) ([^\x1e\n]*)\n", open("log", "rb").read())
assert all(int(size, 16) == len(body) and int(crc, 16) == zlib.crc32(body) for size, crc, body in frames)
ids = [json.loads(body)["movement"]["id"] for _, _, body in frames]
assert sorted(ids) == sorted(f"drill-{number}" for number in range(300))
PYTHON

"$PROGRAM" list log > expected
"$PROGRAM" check log | grep '^fragment' >> expected
has_caught_up() { { grep '^[0-9]' watched; grep '^fragment' watched; } | cmp -s - expected; }
tries=0
until has_caught_up; do
  tries=$((tries + 1))
  [ "$tries" -lt 300 ] || { echo "the live view differs from the log"; exit 1; }
  sleep 0.1
done
