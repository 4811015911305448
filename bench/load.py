"""Times a modder's run of pastes, copies and erases on a map of 2048 x 256 x 2048 cells.

Usage: python3 bench/load.py FOLDER PROGRAM...

The inputs are made in FOLDER the first time, and with the outputs they need about 8 GB. Given
several programs, it also checks that they save the same grids and print the same lists.
"""
import hashlib
import os
import random
import statistics
import struct
import subprocess
import sys
import time

TABLE = os.path.abspath(os.path.join(os.path.dirname(__file__), "../demo/blocks.table"))
STONE, GRASS, PLANKS, LOG, BED, WEEDS, STAIRS, SIGN = 1, 2, 5, 17, 26, 31, 53, 63
DOOR, RAIL, PILLAR, DESK, SPIRAL = 64, 66, 155, 200, 235
LOT_WIDTH, LOT_HEIGHT, LOT_DEPTH = 25, 16, 30
ROUNDS = int(os.environ.get("ROUNDS", 3))

COMMANDS = {
    "town": "paste town map -t right -t mirror-x --at 500,64,600 --over weeds",
    "stand-in": "paste town map -t mirror-x --at 500,64,600 --over weeds --stand-in planks",
    "masked": "paste town map -t left --mask mask --at 700,60,300 --over all",
    "house": "paste house map -t right --at 100,68,100 --over weeds",
    "turn": "turn town -t right -t mirror-z",
    "paste house": "paste house settled -t right --at 100,68,100 --over weeds",
    "copy house": "copy settled --from 500,72,600 --to 524,87,629",
    "erase house": "erase settled --from 500,72,600 --to 524,87,629",
    "copy town": "copy settled --from 500,73,604 --to 1499,200,1503 --mask mask",
    "erase town": "erase settled --from 500,73,604 --to 1499,200,1503 --mask mask",
}


def write_grid(name, width, height, depth, layer):
    with open(name, "wb") as file:
        file.write(b"BLK1" + struct.pack("<III", width, height, depth))
        for y in range(height):
            file.writelines(layer(y))


def write_map(rng, side=2048):
    def ridge():
        level = 0
        for _ in range(side):
            level = max(-3, min(3, level + rng.choice([-1, 0, 0, 0, 0, 0, 1])))
            yield level

    across = list(ridge())
    # A column is twice its height, plus 1 if it has weeds on top.
    columns = bytes(2 * (63 + a + b) + (rng.random() < 0.3) for a in ridge() for b in across)

    def kind(y, column):
        top = column // 2
        return STONE if y < top else GRASS if y == top else WEEDS * (y == top + 1) * (column % 2)

    write_grid("map", side, 256, side, lambda y: [
        columns.translate(bytes(kind(y, column) for column in range(256))), bytes(side * side),
    ])


def house(rng):
    """Returns the rows of a house, as rows[plane][y][z]."""
    rows = [[[bytearray(LOT_WIDTH) for _ in range(LOT_DEPTH)] for _ in range(LOT_HEIGHT)]
            for _ in range(2)]

    def put(x, y, z, kind, state=0):
        rows[0][y][z][x], rows[1][y][z][x] = kind, state

    east, south = rng.randrange(18, LOT_WIDTH - 1), rng.randrange(22, LOT_DEPTH - 1)
    for y in range(LOT_HEIGHT):
        for z in range(1, south + 1):
            for x in range(1, east + 1):
                if x in (1, east) or z in (1, south):
                    kind = rng.choice([PLANKS] * 5 + [LOG, LOG, STAIRS])
                    put(x, y, z, kind, 0 if kind == PLANKS else rng.randrange(3))
                elif y % 8 == 7:
                    put(x, y, z, *rng.choice([(PLANKS,)] * 4 + [(STAIRS, rng.randrange(8))]))
    for y in (0, 8):
        for z in range(3, south - 2, 3):
            for x in range(3, east - 2, 3):
                choice = rng.randrange(100)
                if choice < 20:
                    put(x, y, z, DOOR, rng.randrange(4))
                    put(x, y + 1, z, DOOR, 8 + rng.randrange(2))
                elif choice < 35:
                    put(x, y, z, BED, 0)
                    put(x, y, z + 1, BED, 8)
                elif choice < 50:
                    for up in range(7):
                        put(x, y + up, z, PILLAR, 0 if up == 0 else 2 if up == 6 else 1)
                elif choice < 70:
                    put(x, y, z, SIGN, rng.randrange(16))
                elif choice < 98:
                    for along in range(3):
                        put(x + along, y, z, RAIL, rng.randrange(10))
                elif choice < 99:
                    put(x, y, z, SPIRAL, rng.randrange(4))
                else:
                    put(x, y, z, DESK, 0)
                    put(x + 1, y, z, DESK, 4)
    return rows


def write_inputs():
    rng = random.Random(1)
    write_map(rng)
    houses = [house(rng) for _ in range(60)]
    lots = [[rng.choices(houses, k=40) for _ in range(30)] for _ in range(8)]
    write_grid("town", 1000, 128, 900, lambda y: [
        lot[plane][y % LOT_HEIGHT][z]
        for plane in range(2)
        for street in lots[y // LOT_HEIGHT] for z in range(LOT_DEPTH) for lot in street
    ])
    write_grid("house", LOT_WIDTH, LOT_HEIGHT, LOT_DEPTH,
               lambda y: houses[0][0][y] + houses[0][1][y])
    oval = bytes((x - 500) ** 2 * 0.81 + (z - 450) ** 2 < 480 ** 2
                 for z in range(900) for x in range(1000))
    write_grid("mask", 1000, 128, 900, lambda y: [oval, bytes(len(oval))])


def run(program, command):
    """Returns the seconds, the seconds of CPU and the peak megabytes."""
    if os.path.exists("out"):
        os.remove("out")
    os.sync()
    with open("listed", "wb") as listed:
        start = time.perf_counter()
        # A child of Python starts with Python's peak, so GNU time measures the memory.
        subprocess.run(["time", "-f", "%U %S %M", "-o", "usage", program, *command.split(),
                        "--table", TABLE, "-o", "out"], stdout=listed, check=True)
        seconds = time.perf_counter() - start
    with open("usage") as usage:
        user, system, kilobytes = map(float, usage.read().split())
    return seconds, user + system, kilobytes / 1024


def digest(name):
    with open(name, "rb") as file:
        return hashlib.file_digest(file, "sha1").digest()


programs = [os.path.abspath(program) for program in sys.argv[2:]]
os.makedirs(sys.argv[1], exist_ok=True)
os.chdir(sys.argv[1])
if not os.path.exists("mask"):
    write_inputs()
if not os.path.exists("settled"):
    run(programs[0], "paste town map --at 500,72,600")
    os.rename("out", "settled")

for name, command in COMMANDS.items():
    answers = set()
    for program in programs:
        rounds = [run(program, command) for _ in range(ROUNDS)]
        seconds, cpu, megabytes = map(statistics.median, zip(*rounds))
        with open("listed", "rb") as listed:
            lines = sum(1 for _ in listed)
        print(f"{name:11} {seconds:6.3f} s {cpu:6.3f} s of CPU {megabytes:6.0f} MB {lines:8} listed",
              os.path.basename(program), flush=True)
        if len(programs) > 1:
            answers.add((digest("out"), digest("listed")))
    assert len(answers) <= 1, "the programs disagree"
