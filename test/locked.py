#!/usr/bin/env python3
# Another program, such as a backup, holds a real lockf lock on the whole log.
import fcntl, os, subprocess


def run(command):
    done = subprocess.run(
        [os.environ["PROGRAM"], *command.split()], capture_output=True, text=True, timeout=30
    )
    return done.returncode, done.stdout, done.stderr


def expect(command, expected):
    outcome = run(command)
    assert outcome == expected, f"{command}: expected {expected}, but got {outcome}"


readers = ["list log", "list log --json", "aboard log"]

assert run("add log boarding --id a1 --pilot Ann --ship Skua")[0] == 0
position = os.path.getsize("log")
before = {command: run(command)[1] for command in readers}
assert run("add log departure --id a2 --pilot Ann --ship Skua")[0] == 0
after = {command: run(command)[1] for command in readers}

warning = (
    f"harborlog: left out the record at byte {position}: "
    "it's still being written, or another program has locked the log\n"
)
for mode in [fcntl.LOCK_SH, fcntl.LOCK_EX]:
    with open("log", "r+b") as log:
        fcntl.lockf(log, mode)
        for command in readers:
            expect(command, (0, before[command], warning))

    for command in readers:
        expect(command, (0, after[command], ""))

    # An empty log has nothing to leave out.
    with open("empty", "w+b") as log:
        fcntl.lockf(log, mode)
        expect("list empty", (0, "", ""))
        expect("aboard empty", (0, "No pilot is aboard.\n", ""))
