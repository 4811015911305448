#!/usr/bin/env python3
"""Runs the built program on large grids, and checks its answers against Python's.

There are five scenes, each a function that makes its own table and grids.
"""
import os
import random
import subprocess

from grids import encode

# A building of 34 million cells, whose sides aren't whole numbers of vectors.
WIDTH, HEIGHT, DEPTH = 531, 127, 509
AREA = WIDTH * DEPTH
DOOR_TABLE = "kind 64 door\n0 joins:up\n8 joins:down\n"
COMPASS = """north north-northeast northeast east-northeast east east-southeast southeast
south-southeast south south-southwest southwest west-southwest west west-northwest northwest
north-northwest""".split()


def turner(*arguments):
    command = [os.environ["PROGRAM"], *arguments, "--table", "table"]
    return subprocess.run(command, check=True, stdout=subprocess.PIPE, text=True).stdout


def read(name):
    with open(name, "rb") as file:
        return file.read()


def write(name, contents):
    with open(name, "wb") as file:
        file.write(contents)


def turned_right(plane):
    return b"".join(plane[x::WIDTH][::-1] for x in range(WIDTH))


def mirrored(plane):
    return b"".join(plane[z * WIDTH:(z + 1) * WIDTH][::-1] for z in range(DEPTH))


def plain(planes, move, recode):
    states = bytes(state & 0xF0 | recode(state & 15) % 16 for state in range(256))
    return [move(plane.translate(states) if at % 2 else plane) for at, plane in enumerate(planes)]


def turn_and_paste_random_blocks():
    """Every kind has sixteen headings. That's the hardest input for the lookups, and it checks the
    real vector instructions."""
    table = ["kind 1 k1"] + [f"{code} {heading}" for code, heading in enumerate(COMPASS)]
    table += [f"kind {kind} k{kind} like k1" for kind in range(2, 256)]
    write("table", "\n".join(table).encode())

    rng = random.Random(1)
    planes = []
    for y in range(HEIGHT):
        # The low layers have only a few kinds, so each way of looking them up is used.
        kinds = bytes(1 + byte % min(1 + y * y, 255) for byte in range(256))
        planes += [rng.randbytes(AREA).translate(kinds), rng.randbytes(AREA)]
    write("turn0", encode(WIDTH, DEPTH, planes))

    right = plain(planes, turned_right, lambda code: code + 4)
    for count in range(4):
        assert turner("turn", f"turn{count}", "-t", "right", "-o", f"turn{count + 1}") == ""
    assert read("turn1") == encode(DEPTH, WIDTH, right), "a right turn differs from the plain one"
    assert read("turn4") == read("turn0"), "four quarter turns changed the building"

    assert turner("turn", "turn0", "-t", "mirror-x", "-o", "mirrored") == ""
    assert read("mirrored") == encode(WIDTH, DEPTH, plain(planes, mirrored, lambda code: -code))

    # The map is empty but for one block, which the paste has to report and leave alone.
    empty = [bytearray(AREA) for _ in planes]
    expected = [bytearray(plane) for plane in right]
    at = 300 * DEPTH + 200
    empty[200][at] = expected[200][at] = 7
    expected[201][at] = 0
    write("map", encode(DEPTH, WIDTH, empty))
    listed = turner("paste", "turn0", "map", "-t", "right", "--at", "0,0,0", "-o", "pasted")
    assert listed == f"collision 200,100,300 k{right[200][at]}:{right[201][at]} k7:0\n", listed
    assert read("pasted") == encode(DEPTH, WIDTH, expected), "the paste differs from the plain one"


def cut_through_pillars():
    """Pillars stand from the bottom of the map to its top, and are cut by one layer of stone. All
    of each has to go, including what other cores have already written, and the rest is air."""
    side, top = 300, 200
    pillars = bytes(155 if cell % 97 == 0 else 0 for cell in range(side * side))
    codes = [pillars.replace(b"\x9b", bytes([code])) for code in range(3)]
    planes = [plane for y in range(top + 1) for plane in (pillars, codes[(y > 0) + (y == top)])]
    write("table",
          b"kind 1 stone\nkind 155 pillar\n0 joins:up\n1 joins:up joins:down\n2 joins:down")
    write("map", encode(side, side, planes))
    air, stone = bytes(side * side), b"\1" * (side * side)
    write("floor", encode(side, side, [stone, air]))

    listed = turner("paste", "floor", "map", "--at", "0,100,0", "--over", "pillar", "-o", "pasted")
    assert read("pasted") == encode(side, side, [stone if at == 200 else air for at in range(402)])
    nearest_first = sorted(range(top + 1), key=lambda y: (abs(y - 100), -y))
    assert listed == "".join(
        f"removed {cell % side},{y},{cell // side} pillar:{(y > 0) + (y == top)}\n"
        for cell in range(0, side * side, 97) for y in nearest_first
    ), "the list of removed pillars is wrong"


def leave_half_a_door_out_over_a_reef():
    """One object fills the map. The door's reason depends on the cell in the far corner, but the
    object mustn't be followed all that way if the map has no unknown block."""
    side = 300
    joins = " ".join(f"joins:{way}" for way in "north east south west up down".split())
    write("table", f"{DOOR_TABLE}kind 90 reef\n0 {joins}".encode())
    write("half", encode(1, 1, [bytes([64]), bytes([0])]))

    def paste_on(planes):
        """Returns the list, and the seconds of CPU."""
        write("map", encode(side, side, planes))
        before = os.times().children_user
        listed = turner("paste", "half", "map", "--at", "5,0,5", "--over", "all", "-o", "pasted")
        assert read("pasted") == read("map"), "half a door changed the map"
        return listed, os.times().children_user - before

    zeros = bytes(side * side)
    reef = [bytes([90]) * (side * side), zeros] * 80
    listed, all_known = paste_on(reef)
    assert listed == "broken 5,0,5 door:0\n", listed
    listed, one_unknown = paste_on(reef[:-1] + [zeros[:-1] + b"\1"])
    assert listed == "collision 5,0,5 door:0 reef:0\n", listed
    assert all_known < one_unknown / 4, f"it took {all_known} s of CPU, against {one_unknown} s"


def take_a_box_and_put_it_back():
    """A box of 36 million cells is taken out of a map of random blocks, in which doors stand two by
    two layers. Its bottom and its top each cut through a layer of them."""
    corners = (3, 1, 5), (WIDTH - 2, 138, DEPTH - 8)
    write("table", DOOR_TABLE.encode())
    doors = range(0, AREA, 101)
    no_door_or_air = bytes(1 if kind in (0, 64) else kind for kind in range(256))
    rng = random.Random(1)
    planes = []
    for y in range(140):
        kinds = bytearray(rng.randbytes(AREA).translate(no_door_or_air))
        states = bytearray(rng.randbytes(AREA))
        kinds[::101], states[::101] = bytes([64]) * len(doors), bytes([8 * (y % 2)]) * len(doors)
        planes += [kinds, states]
    write("map", encode(WIDTH, DEPTH, planes))

    xs, ys, zs = (range(low, high + 1) for low, high in zip(*corners))
    rows = [slice(z * WIDTH + xs.start, z * WIDTH + xs.stop) for z in zs]
    copied, erased = [], [plane[:] for plane in planes]
    for at in range(2 * ys.start, 2 * ys.stop):
        taken = planes[at][:]
        for row in rows:
            erased[at][row] = bytes(len(xs))
        if at // 2 in (ys[0], ys[-1]):
            erased[at][::101], taken[::101] = taken[::101], bytes(len(doors))
        copied.append(b"".join(taken[row] for row in rows))
    cut = "".join(
        f"edge {cell % WIDTH},{y},{cell // WIDTH} door:{8 * (y % 2)}\n"
        for y in (ys[0], ys[-1]) for cell in doors if cell % WIDTH in xs and cell // WIDTH in zs
    )

    low, high = (",".join(map(str, corner)) for corner in corners)
    assert turner("copy", "map", "--from", low, "--to", high, "-o", "town") == cut
    assert turner("erase", "map", "--from", high, "--to", low, "-o", "bare") == cut
    assert read("town") == encode(len(xs), len(zs), copied), "the copy differs from the plain one"
    assert read("bare") == encode(WIDTH, DEPTH, erased), "the erased map differs from the plain one"
    assert turner("paste", "town", "bare", "--at", low, "-o", "pasted") == ""
    assert read("pasted") == read("map"), "pasting the copy back didn't restore the map"


def replace_tiles_with_a_stand_in():
    """Every cell of the building is stone, except for tiles that have no mirrored form. Those of
    its bottom layer are over the tops of doors, and one of the others is over a block that has to
    stay."""
    write("table", f"{DOOR_TABLE}kind 235 tile\n0 right".encode())
    tiles = range(0, AREA, 101)

    def dotted(byte, rest=0):
        plane = bytearray([rest]) * AREA
        plane[::101] = bytes([byte]) * len(tiles)
        return plane

    write("tiled", encode(WIDTH, DEPTH, [mirrored(dotted(235, 1)), mirrored(dotted(32))] * HEIGHT))
    planes = [dotted(64), dotted(0), dotted(64), dotted(8)]
    planes += [dotted(0) for _ in range(2 * HEIGHT - 2)]
    expected = [dotted(0), dotted(0)]
    expected += [plane for _ in range(HEIGHT) for plane in (dotted(5, 1), dotted(7))]
    planes[200][505], expected[200][505], expected[201][505] = 2, 2, 0
    write("map", encode(WIDTH, DEPTH, planes))

    listed = turner("paste", "tiled", "map", "-t", "mirror-x", "--at", "0,1,0", "--over", "door",
                    "--stand-in", "5:7", "-o", "pasted")
    assert read("pasted") == encode(WIDTH, DEPTH, expected), "the stand-ins are in the wrong places"
    lines = []
    for y in range(1, HEIGHT + 1):
        for z, x in (divmod(cell, WIDTH) for cell in tiles):
            place = f"{x},{y},{z} tile:32"
            has_room = (x, y, z) != (505, 100, 0)
            lines += [f"replaced {place} 5:7" if has_room else f"no-mirror {place}"]
            if y == 1:
                lines += [f"removed {x},1,{z} door:8", f"removed {x},0,{z} door:0"]
    assert listed.splitlines() == lines, "the list of replaced tiles is wrong"


turn_and_paste_random_blocks()
cut_through_pillars()
leave_half_a_door_out_over_a_reef()
take_a_box_and_put_it_back()
replace_tiles_with_a_stand_in()
