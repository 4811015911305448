#!/usr/bin/env python3
"""Checks that a paste's time doesn't depend on the building's shape. It goes by the CPU time of
the program's own code, which the disk and other programs hardly change."""
import os
import struct
import subprocess

SIDE, TOP = 2048, 1024
STONE, REEF = b"\1", b"\x5a"


def write_grid(name, width, height, depth, layers):
    """`layers` has the kinds of the lowest layers. The rest is holes."""
    with open(name, "wb") as file:
        file.write(b"BLK1" + struct.pack("<III", width, height, depth))
        for y, kinds in enumerate(layers):
            file.seek(16 + 2 * y * width * depth)
            file.write(kinds)
        file.truncate(16 + 2 * width * height * depth)


def paste(arguments):
    """Returns the list, and the seconds of CPU."""
    before = os.times().children_user
    command = [os.environ["PROGRAM"], "paste", *arguments.split(), "-d", "table", "-o", "/dev/null"]
    listed = subprocess.run(command, check=True, stdout=subprocess.PIPE).stdout
    return listed, os.times().children_user - before


with open("table", "w") as table:
    table.write("kind 1 stone\nkind 90 reef\n0 joins:north joins:east joins:south joins:west")

# A tower stands on a map whose bottom layer is one object.
write_grid("sea", SIDE, TOP, SIDE, [REEF * SIDE ** 2])
write_grid("narrow", 16, TOP, 16, [STONE * 256] * TOP)
write_grid("padded", 512, TOP, 512, [(STONE * 16 + bytes(496)) * 16] * TOP)
listed, narrow = paste("narrow sea --at 5,0,5 --over reef")
same, padded = paste("padded sea --at 5,0,5 --over reef")
assert listed == same and listed.count(b"removed") == SIDE ** 2, "the list is wrong"
assert narrow < 2 * padded, f"the narrow tower took {narrow:.2f} s of CPU, against {padded:.2f} s"
