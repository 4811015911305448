#!/usr/bin/env python3
"""Sends signals to the built program, which has to end by them soon and leave no hidden file."""
import os
import random
import signal
import subprocess
import time

from grids import write_sparse

FEW_SECONDS = 5


def start(command, on_ctrl_c=signal.SIG_DFL):
    with open("out", "w") as out:
        out.write("old")

    def set_signals():
        signal.signal(signal.SIGINT, on_ctrl_c)
        signal.signal(signal.SIGHUP, signal.SIG_DFL)

    return subprocess.Popen([os.environ["PROGRAM"], "--table", "table", *command.split()],
                            stdin=subprocess.PIPE, stdout=subprocess.PIPE, stderr=subprocess.PIPE,
                            preexec_fn=set_signals)


def hidden_files():
    return [name for name in os.listdir() if name.startswith(".")]


def wait_for_draft(process):
    while not hidden_files():
        assert process.poll() is None, f"{process.args} ended too soon"
        time.sleep(0.001)


def expect_end(process, by):
    try:
        process.wait(FEW_SECONDS)
    finally:
        process.kill()
    assert process.returncode == -by, f"{process.args} ended with {process.returncode}"
    assert process.stderr.read() == b"", f"{process.args} printed a message"
    assert hidden_files() == [], f"{process.args} left {hidden_files()}"


def expect_old_output():
    assert os.path.getsize("out") == len("old"), "the output was replaced"


with open("table", "w") as table:
    table.write("kind 1 stone\nkind 90 reef\n0 joins:north joins:east joins:south joins:west")
write_sparse("stone", 1, 1, 1, [b"\1"])
write_sparse("huge", 2048, 32768, 2048)

for stop in (signal.SIGINT, signal.SIGTERM):
    paste = start("paste stone huge --at 0,0,0 -o out")
    wait_for_draft(paste)
    time.sleep(0.1)
    paste.send_signal(stop)
    expect_end(paste, stop)
    expect_old_output()

# Each of these spends far longer than a few seconds on one kind of work: copying a file, following
# a map's object, or following a building's. An impatient user sends the signal again.
SIDE = 12288
write_sparse("sea", SIDE, 1, SIDE, [bytes([90]) * SIDE ** 2])
rng = random.Random(1)
for command, seconds in [
    ("paste stone huge --at 0,30000,0", 0.5),
    ("turn huge -t right", 0.5),
    ("copy huge --from 0,0,0 --to 2047,32767,2047", 0.5),
    ("erase huge --from 0,0,0 --to 5,5,5", 0.5),
    ("paste stone sea --at 5,0,5 --over reef", 2),
    ("paste sea sea --at 0,0,0 --over reef", 5),
    (f"erase sea --from 1,0,1 --to {SIDE - 1},0,{SIDE - 1}", 3),
]:
    for delay in (0, rng.uniform(0, seconds), seconds):
        stop = rng.choice([signal.SIGINT, signal.SIGTERM, signal.SIGHUP])
        process = start(f"{command} -o out")
        wait_for_draft(process)
        time.sleep(delay)
        process.send_signal(stop)
        time.sleep(0.25)
        process.send_signal(stop)
        expect_end(process, stop)
        expect_old_output()

# These wait for a pipe, or have no file to save.
write_sparse("lagoon", 500, 1, 500, [bytes([90]) * 500 ** 2])
for command in ("pack /dev/stdin -o out", "show lagoon", "turn huge -o /dev/null",
                "paste stone lagoon --at 5,0,5 --over reef -o out"):
    process = start(command)
    if "lagoon" in command:
        process.stdout.read(1)
    time.sleep(0.3)
    process.send_signal(signal.SIGINT)
    expect_end(process, signal.SIGINT)
assert os.path.getsize("out") == os.path.getsize("lagoon"), "a list came before its output"

# A script's background job ignores the Ctrl-C that's meant for another.
paste = start("paste stone huge --at 0,0,0 -o out", on_ctrl_c=signal.SIG_IGN)
wait_for_draft(paste)
paste.send_signal(signal.SIGINT)
time.sleep(0.5)
paste.send_signal(signal.SIGTERM)
expect_end(paste, signal.SIGTERM)
