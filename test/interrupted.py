#!/usr/bin/env python3
"""Sends signals to the built program, which has to end by them soon and leave no hidden file."""
import os
import signal
import struct
import subprocess
import time

FEW_SECONDS = 5


def write_grid(name, width, height, depth, bottom=b""):
    """All but the bottom layer's kinds is one hole, which takes no room on the disk."""
    with open(name, "wb") as file:
        file.write(b"BLK1" + struct.pack("<III", width, height, depth) + bottom)
        file.truncate(16 + 2 * width * height * depth)


def start(command, on_ctrl_c=signal.SIG_DFL):
    with open("out", "w") as out:
        out.write("old")

    def set_signals():
        signal.signal(signal.SIGINT, on_ctrl_c)
        signal.signal(signal.SIGHUP, signal.SIG_DFL)

    return subprocess.Popen([os.environ["PROGRAM"], "--table", "table", *command.split()],
                            stdin=subprocess.PIPE, stdout=subprocess.PIPE, stderr=subprocess.PIPE,
                            preexec_fn=set_signals)


def hidden_files():
    return [name for name in os.listdir() if name.startswith(".")]


def wait_for_draft(process):
    while not hidden_files():
        assert process.poll() is None, f"{process.args} ended too soon"
        time.sleep(0.001)


def expect_end(process, by):
    try:
        process.wait(FEW_SECONDS)
    finally:
        process.kill()
    assert process.returncode == -by, f"{process.args} ended with {process.returncode}"
    assert process.stderr.read() == b"", f"{process.args} printed a message"
    assert hidden_files() == [], f"{process.args} left {hidden_files()}"


def expect_old_output():
    assert os.path.getsize("out") == len("old"), "the output was replaced"


with open("table", "w") as table:
    table.write("kind 1 stone\nkind 90 reef\n0 joins:north joins:east joins:south joins:west")
write_grid("stone", 1, 1, 1, b"\1")
write_grid("huge", 2048, 65536, 2048)

for stop in (signal.SIGINT, signal.SIGTERM):
    paste = start("paste stone huge --at 0,0,0 -o out")
    wait_for_draft(paste)
    time.sleep(0.1)
    paste.send_signal(stop)
    expect_end(paste, stop)
    expect_old_output()
