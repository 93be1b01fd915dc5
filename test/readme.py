#!/usr/bin/env python3
# README.md's example prints what it shows, apart from what depends on the clock.
import os, pathlib, re, subprocess

readme = (pathlib.Path(__file__).parent.parent / "README.md").read_text(encoding="utf-8")
[commands] = re.findall(r"```sh\n(.*?)```", readme, re.DOTALL)
[shown] = re.findall(r"```text\n(.*?)```", readme, re.DOTALL)


# That includes positions, since a record is shorter if it falls on a whole millisecond.
def masked(text):
    return re.sub(r"\d{4}-\d\d-\d\dT\d\d:\d\d:\d\dZ|(?<=at byte )\d+", "*", text)


script = 'harborlog() { "$PROGRAM" "$@"; }\n' + commands
printed = subprocess.check_output(["sh", "-ec", script], text=True)
assert masked(printed) == masked(shown), printed
