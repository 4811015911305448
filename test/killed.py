#!/usr/bin/env python3
"""Kills four pastes to one output, and checks that the next save removes all of their drafts."""
import os
import signal
import subprocess
import time

from grids import write_sparse

SIDE = 2048


def paste(map_name):
    return subprocess.Popen([os.environ["PROGRAM"], "paste", "small", map_name, "--at", "0,0,0",
                             "--table", "table", "-o", "out"])


def drafts():
    return [name for name in os.listdir() if name.startswith(".out.")]


def is_at_work(name):
    try:
        return os.path.getsize(name) == os.path.getsize("huge")
    except FileNotFoundError:
        return False


# This is one hole, so it takes seconds to copy and no room on the disk.
write_sparse("huge", SIDE, SIDE, SIDE)
write_sparse("small", 1, 1, 1)
with open("table", "w") as table:
    table.write("kind 1 stone")
pastes = []
try:
    for count in range(1, 5):
        pastes.append(paste("huge"))
        while sum(map(is_at_work, drafts())) < count:
            assert pastes[-1].poll() is None, "a paste ended before it could be killed"
            time.sleep(0.001)
        pastes[-1].send_signal(signal.SIGSTOP)

    assert paste("small").wait() == 0
    assert len(drafts()) == 4, "a save removed a draft that was in use"
finally:
    for process in pastes:
        process.kill()
        process.wait()

assert paste("small").wait() == 0
assert drafts() == [], f"these were left: {drafts()}"
