#!/usr/bin/env python3
# Ctrl-Z doesn't suspend a writer.
import os, signal, subprocess, time

program = os.environ["PROGRAM"]
subprocess.run([program, *"add log boarding --id b1 --pilot Bo --ship Tern".split()], check=True)
size = os.path.getsize("log")

# The kernel drops that signal for an orphaned process group, so the writer gets a group of its own,
# as it does from a shell.
command = "add log berthing --id z1 --pilot Bo --ship Tern --dribble 500ms".split()
writer = subprocess.Popen([program, *command], stdout=subprocess.PIPE, preexec_fn=os.setpgrp)
try:
    while os.path.getsize("log") == size and writer.poll() is None:
        time.sleep(0.01)
    writer.send_signal(signal.SIGTSTP)
    printed, _ = writer.communicate(timeout=30)
    assert (writer.returncode, printed) == (0, b"confirmed z1 at byte %d\n" % size)
finally:
    writer.kill()
