#!/usr/bin/env python3
"""Checks in screenshots that a cow of each coat can be seen, and that only her sore hoof is marked.

The page tests read where her shapes are, and can't tell if a style sheet has made one invisible.
site/src/portraits.tests takes the pictures, and says where her parts are in them.
"""
import math
import re
import statistics
import struct
import subprocess
import sys
import zlib


def read_rows(path, count):
    """Returns the first rows of an 8-bit PNG, each as a list of (red, green, blue)."""
    with open(path, "rb") as file:
        data = file.read()
    width, _, depth, color_type, _, _, interlace = struct.unpack(">IIBBBBB", data[16:29])
    assert depth == 8 and not interlace
    step = {2: 3, 6: 4}[color_type]

    packed, at = b"", 8
    while at < len(data):
        size, kind = struct.unpack(">I4s", data[at:at + 8])
        if kind == b"IDAT":
            packed += data[at + 8:at + 8 + size]
        at += size + 12

    raw, length = zlib.decompress(packed), width * step
    rows, above = [], bytes(length)
    for start in range(0, count * (length + 1), length + 1):
        method, line = raw[start], bytearray(raw[start + 1:start + 1 + length])
        for i in range(length):
            left, corner = (line[i - step], above[i - step]) if i >= step else (0, 0)
            line[i] = (line[i] + predicted(method, left, above[i], corner)) % 256
        rows.append([tuple(line[i:i + 3]) for i in range(0, length, step)])
        above = line
    return rows


def predicted(method, left, up, corner):
    if method == 4:
        return min(left, up, corner, key=lambda near: abs(left + up - corner - near))
    return (0, left, up, (left + up) // 2)[method]


def backdrop(row):
    """The scenery is in level bands, so it fills most of any row."""
    return [statistics.median(channel) for channel in zip(*row)]


def is_orange(color):
    return math.dist(color, (232, 80, 26)) < 40


def faults(coat, parts):
    for moment in ["uncalled", "called"]:
        rows = read_rows(f"tmp/screenshots/{coat}-{moment}.png", max(y for _, _, y in parts) + 1)
        seen = {}
        for kind, x, y in parts:
            seen.setdefault(kind, []).append(rows[y][x])
            if math.dist(rows[y][x], backdrop(rows[y])) < 40:
                yield f"{moment}: the {kind} at {x}, {y} doesn't stand out"

        # They're listed as far hind, far front, near hind and near front.
        far, near = seen["limb"][:2], seen["limb"][2:]
        if max(map(sum, far)) + 40 > min(map(sum, near)):
            yield f"{moment}: her far legs, {far}, aren't darker than her near legs, {near}"
        if [is_orange(hoof) for hoof in seen["hoof"]] != [False, False, moment == "called", False]:
            yield f"{moment}: the wrong hooves are orange: {seen['hoof']}"


def main():
    command = ["stet", "eval", "site/src/portraits.tests", "take_portraits(each(Coat.all))"]
    output = subprocess.run(command, stdout=subprocess.PIPE, text=True, check=True).stdout
    cows = {}
    for coat, kind, x, y in re.findall(r"@ (\w+) (\w+) (\d+) (\d+);", output):
        cows.setdefault(coat, []).append((kind, int(x), int(y)))

    # Each has four limbs, four hooves, four prints, a body and a head.
    assert len(cows) >= 6 and all(len(parts) == 14 for parts in cows.values()), output
    found = [f"{coat}, {fault}" for coat, parts in cows.items() for fault in faults(coat, parts)]
    sys.exit("\n".join(found) or None)


main()
