#!/usr/bin/env python3
# A million movements with given times, in the board's worst order: every departure is typed before
# any boarding, and no two jobs are on one ship.
import calendar, os, subprocess, time, zlib

jobs = 500_000
template = (
    '{"recorded":"2026-01-01T00:00:00Z",'
    '"movement":{"id":"m%d","kind":"%s","pilot":"P%d","ship":"S%d","at":"%s"}}'
)


def at(minute):
    return time.strftime("%Y-%m-%dT%H:%M:%SZ", time.gmtime(1_600_000_000 + 60 * minute))


def seconds(shown):
    return calendar.timegm(time.strptime(shown, "%Y-%m-%dT%H:%M:%SZ"))


def run(*args):
    command = [os.environ["PROGRAM"], *args]
    return subprocess.run(command, capture_output=True, text=True, timeout=60, check=True).stdout


def rows(*args):
    return [row.split() for row in run("aboard", "timed.log", *args).splitlines()[1:]]


def ids(*args):
    return [line.split("\t")[1] for line in run("list", "timed.log", *args).splitlines()]


# Movement n is at minute n. Each job is a boarding and a departure, but the last hasn't ended.
with open("timed.log", "wb") as log:
    for n in [*range(1, 2 * jobs - 1, 2), *range(0, 2 * jobs, 2)]:
        kind = "departure" if n % 2 else "boarding"
        body = (template % (n, kind, n // 2 % 2, n // 2, at(n))).encode()
        log.write(b"\x1e%08x %08x %s\n" % (len(body), zlib.crc32(body), body))

last = 2 * jobs - 1
assert rows() == [["P1", f"S{jobs - 1}", "boarding", at(last - 1)]]
assert rows("--at", at(600_000)) == [["P0", "S300000", "boarding", at(600_000)]]

ending = f"add timed.log departure --id m{last} --pilot P1 --ship S{jobs - 1} --at {at(last)}"
assert "already" not in run(*ending.split())
assert "already recorded" in run(*ending.split())
assert run("aboard", "timed.log") == "No pilot is aboard.\n"

assert ids("--from", at(0)) == [f"m{n}" for n in range(2 * jobs)]
assert ids("--from", at(1000), "--to", at(2440)) == [f"m{n}" for n in range(1000, 2440)]

# By the real clock, the retry comes in a later second than the first try.
recent = "add timed.log boarding --id recent --pilot P0 --ship Skua --ago 24h".split()
confirmation = run(*recent)
time.sleep(1)
assert run(*recent) == confirmation.replace("\n", " (already recorded)\n")
[line] = run("list", "timed.log", "--from", at(last + 1)).splitlines()
fields = line.split("\t")
assert seconds(fields[7]) - seconds(fields[0]) == 24 * 3600
