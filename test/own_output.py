#!/usr/bin/env python3
# Sends what each command prints into its own log, which has to stay as it was.
import itertools, os, subprocess

COMMANDS = [
    "add h.log departure --id 2 --pilot Ann --ship Skua --ago 20m",
    "add --id=2 --pilot Ann --ship Skua -- h.log departure",
    "list h.log --json --from 2025-03-04T00:00Z",
    "aboard --at 2025-03-04T00:00Z h.log",
    "check h.log",
    "watch h.log",
    "drill h.log --writers 2",
]
BARE_COMMANDS = ["list h.log", "aboard h.log", "drill h.log"]
NAMES = ["h.log", "./h.log", "hard", "soft", b"odd\xf6", "--log=h.log"]
REFUSAL = b"harborlog: the output would go into the log, and damage it\n"


def run(words, stdout=subprocess.PIPE, stderr=subprocess.PIPE):
    done = subprocess.run([os.environ["PROGRAM"], *words], stdout=stdout, stderr=stderr, timeout=30)
    return done.returncode, done.stdout, done.stderr


def contents(name):
    with open(name, "rb") as file:
        return file.read()


# Makes each kind of slip at each word.
def slips(words):
    for at, word in enumerate(words):
        head, tail = words[:at], words[at + 1 :]
        yield head + tail
        yield head + [word, word] + tail
        yield head + [word + "x"] + tail
        yield head + tail[:1] + [word] + tail[1:]
        for extra in ["--help", "-h", "help", "--oops", "--json", "--at", "other.log", ""]:
            yield head + [extra, word] + tail
            yield head + [word, extra] + tail
        if word == "h.log":
            for name in NAMES:
                yield head + [name, "--oops"] + tail


# The log has damage, so that there's something to warn of.
assert run("add h.log boarding --id 1 --pilot Ann --ship Skua".split())[0] == 0
with open("h.log", "ab") as file:
    file.write(b"junk\n")
log = contents("h.log")
open("other.log", "w").close()
os.link("h.log", "hard")
os.link("h.log", b"odd\xf6")
os.symlink("h.log", "soft")


def expect(words, expected, **streams):
    outcome = run(words, **streams)
    assert contents("h.log") == log, f"{words} left the log as {contents('h.log')}"
    assert outcome == expected, f"{words}: expected {expected}, but got {outcome}"


with open("h.log", "ab") as into_log:
    # No command runs with either stream in the log, whatever name the log is reached by. The live
    # view would report its own lines as damage for ever.
    for command, name in itertools.product(COMMANDS + BARE_COMMANDS, ["h.log", "hard", "soft"]):
        words = command.replace("h.log", name).split()
        expect(words, (2, None, REFUSAL), stdout=into_log)
        expect(words, (2, REFUSAL, None), stderr=into_log)
        expect(words, (2, None, None), stdout=into_log, stderr=into_log)

    # Nor does a command line that's wrong, or that asks for help, print into it.
    for command in COMMANDS:
        for words in slips(command.split()):
            if any(name in words for name in NAMES):
                expect(words, (2, None, None), stdout=into_log, stderr=into_log)

    # With just one stream in the log, the other gets what it would have, or else the refusal.
    for line in [
        "ad h.log",
        "add h.log departure --id 2 --pilot Ann --ship Skua --ago 20",
        "list h.log --from noon",
        "list h.log --help",
        "help list h.log",
    ]:
        words = line.split()
        code, out, err = run(words)
        assert bool(out) != bool(err)
        expect(words, (2, None, REFUSAL) if out else (code, None, err), stdout=into_log)
        expect(words, (2, REFUSAL, None) if err else (code, out, None), stderr=into_log)
        expect(words, (2, None, None), stdout=into_log, stderr=into_log)

# A file that isn't the log gets help and complaints, even if its name is on the command line.
for name, line in [
    ("other.log", "ad h.log"),
    ("other.log", "list h.log --help"),
    ("add", "add --help"),
    ("job7", "add h.log departure --id job7 --pilot Ann --ship Skua --ago 20"),
]:
    code, out, err = run(line.split())
    with open(name, "wb") as file:
        expect(line.split(), (code, None, None), stdout=file, stderr=file)
    assert contents(name) == out + err, (line, contents(name))
