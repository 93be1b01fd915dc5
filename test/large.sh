#!/bin/sh
# A million movements, which is years of a busy harbor, with a long stretch of zeros in the middle.
set -eu

python3 - <<'PYTHON'
import zlib
template = (
    b'{"recorded":"2027-01-06T05:40:52Z",'
    b'"movement":{"id":"m%d","kind":"boarding","pilot":"P%d","ship":"S%d"}}'
)
with open("log", "wb") as log:
    for number in range(1_000_000):
        if number == 500_000:
            open("damage", "w").write(f"DAMAGE at byte {log.tell()} (10,000,000 bytes)")
            log.write(bytes(10_000_000))
        body = template % (number, number % 40, number)
        log.write(b"\x1e%08x %08x %s\n" % (len(body), zlib.crc32(body), body))
PYTHON

# Each reader has to report the damage, and exit with 1.
read_with() {
  code=0
  "$PROGRAM" "$1" log > out 2>&1 || code=$?
  [ "$code" = 1 ]
  grep -qFf damage out
}

"$PROGRAM" add log boarding --id m999999 --pilot P39 --ship S999999 | grep -q 'already recorded'

# This remark is about the longest argument that Linux allows, and JSON makes it six times longer.
remark=$(head -c 131000 /dev/zero | tr '\0' '\036')
"$PROGRAM" add log berthing --id last --pilot P0 --ship Skua --remark "$remark" > out

read_with check
grep -q '^1,000,001 movements, 0 fragments, 1 damaged stretch$' out
read_with list
[ "$(wc -l < out)" = 1000002 ]
read_with aboard
grep -q '^P0  *Skua' out
grep -q '^P39  *S999999' out

"$PROGRAM" watch log > watched &
view=$!
trap 'kill $view' EXIT
tries=0
until tail -n 50 watched | grep -q '^P0  *Skua'; do
  tries=$((tries + 1))
  [ "$tries" -lt 600 ] || { echo "the live view never showed the board"; exit 1; }
  sleep 0.1
done
