"""Writes grid files for the scripts in this folder."""
import struct


def header(width, height, depth):
    return b"BLK1" + struct.pack("<III", width, height, depth)


def encode(width, depth, planes):
    """Returns a whole file's bytes. `planes` has each layer's kinds and then its states."""
    return header(width, len(planes) // 2, depth) + b"".join(planes)


def write_sparse(name, width, height, depth, layers=()):
    """`layers` has the first kinds of each of the lowest layers. The rest is zeros, which are left
    as holes, so that a huge grid takes no room on the disk."""
    start = header(width, height, depth)
    layer_size = 2 * width * depth
    with open(name, "wb") as file:
        file.write(start)
        for y, kinds in enumerate(layers):
            file.seek(len(start) + y * layer_size)
            file.write(kinds)
        file.truncate(len(start) + height * layer_size)
