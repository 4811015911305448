#!/usr/bin/env python3
"""Checks that a paste's time doesn't depend on the building's shape. It goes by the CPU time of
the program's own code, which the disk and other programs hardly change."""
import os
import subprocess

from grids import write_sparse

SIDE, TOP = 2048, 1024
STONE, ODD, TILE, REEF = (bytes([kind]) for kind in (1, 2, 3, 90))


def paste(arguments):
    """Returns the list, and the seconds of CPU."""
    before = os.times().children_user
    command = [os.environ["PROGRAM"], "paste", *arguments.split(), "-d", "table", "-o", "/dev/null"]
    listed = subprocess.run(command, check=True, stdout=subprocess.PIPE).stdout
    return listed, os.times().children_user - before


with open("table", "w") as table:
    table.write("kind 1 stone\nkind 2 odd\n1 +x\nkind 3 tile\n0 right\n"
                "kind 90 reef\n0 joins:north joins:east joins:south joins:west")

# The sea's bottom layer is one object, and the cliff is stone along its north side.
write_sparse("sea", SIDE, TOP, SIDE, [REEF * SIDE ** 2])
write_sparse("cliff", SIDE, TOP, SIDE, [STONE * SIDE * 24] * TOP)
write_sparse("air", SIDE, TOP, SIDE)

# Each way to get a long list is tried with a tower, and with the same one padded with air.
for reason, kind, options, (width, depth) in [
    ("removed", STONE, "sea --over reef", (16, 16)),
    ("removed", STONE, "sea --over reef", (1, 1)),
    ("collision", STONE, "cliff", (16, 16)),
    ("unknown-code", ODD, "air", (256, 1)),
    ("broken", REEF, "air", (1, 256)),
    ("replaced", TILE, "air -t mirror-x --stand-in stone", (16, 16)),
]:
    row = kind * width
    write_sparse("narrow", width, TOP, depth, [row * depth] * TOP)
    padded_row = row.rjust(512, b"\0") if "mirror" in options else row.ljust(512, b"\0")
    write_sparse("padded", 512, TOP, 512, [padded_row * depth] * TOP)
    listed, narrow = paste(f"narrow {options} --at 5,0,5")
    same, padded = paste(f"padded {options} --at 5,0,5")
    lines = SIDE ** 2 if reason == "removed" else width * TOP * depth
    assert listed == same and listed.count(reason.encode()) == lines, f"{reason}: the list is wrong"
    print(f"{reason}, {width} x {depth}: {narrow:.2f} s of CPU, against {padded:.2f} s")
    assert narrow < 2 * padded, "the narrow tower took too long"
