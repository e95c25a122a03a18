#!/usr/bin/env python3
"""Checks in screenshots that the cow and her chart can be seen, and mark only her sore foot,
and that an answer's button is green only after a correct call.

The page tests read where shapes are, and can't tell if a style sheet has made one invisible.
site/src/helpers/portraits.tests takes the pictures, and says where the parts are in them.
"""
import colorsys
import math
import re
import statistics
import struct
import subprocess
import sys
import zlib

LEGS = ["left_front", "right_front", "left_hind", "right_hind"]


def read_rows(path, count):
    """Returns the first rows of an 8-bit PNG, each as a list of (red, green, blue)."""
    with open(path, "rb") as file:
        data = file.read()
    width, _, depth, color_type, _, _, interlace = struct.unpack(">IIBBBBB", data[16:29])
    assert depth == 8 and not interlace
    step = {2: 3, 6: 4}[color_type]

    packed, at = b"", 8
    while at < len(data):
        size, kind = struct.unpack(">I4s", data[at:at + 8])
        if kind == b"IDAT":
            packed += data[at + 8:at + 8 + size]
        at += size + 12

    raw, length = zlib.decompress(packed), width * step
    rows, above = [], bytes(length)
    for start in range(0, count * (length + 1), length + 1):
        method, line = raw[start], bytearray(raw[start + 1:start + 1 + length])
        for i in range(length):
            left, corner = (line[i - step], above[i - step]) if i >= step else (0, 0)
            line[i] = (line[i] + predicted(method, left, above[i], corner)) % 256
        rows.append([tuple(line[i:i + 3]) for i in range(0, length, step)])
        above = line
    return rows


def predicted(method, left, up, corner):
    if method == 4:
        return min(left, up, corner, key=lambda near: abs(left + up - corner - near))
    return (0, left, up, (left + up) // 2)[method]


def backdrop(row):
    """The scenery is in level bands, so it fills most of any row."""
    return [statistics.median(channel) for channel in zip(*row)]


def is_orange(color):
    return math.dist(color, (232, 80, 26)) < 40


def has_orange_hue(color):
    """A bar lets the panel show through while its foot is up, so its shade varies."""
    hue, saturation, _ = colorsys.rgb_to_hsv(*color)
    return 5 < 360 * hue < 40 and saturation > 0.5


def has_green_hue(color):
    hue, saturation, _ = colorsys.rgb_to_hsv(*color)
    return 70 < 360 * hue < 170 and saturation > 0.1


def faults(coat, parts):
    for moment in ["uncalled", "called"]:
        rows = read_rows(f"tmp/screenshots/{coat}-{moment}.png", max(y for _, _, y in parts) + 1)
        seen = {}
        for kind, x, y in parts:
            seen.setdefault(kind, []).append(rows[y][x])
            if math.dist(rows[y][x], backdrop(rows[y])) < 40:
                yield f"{moment}: the {kind} at {x}, {y} doesn't stand out"

        # They're listed as far hind, far front, near hind and near front.
        far, near = seen["limb"][:2], seen["limb"][2:]
        if max(map(sum, far)) + 40 > min(map(sum, near)):
            yield f"{moment}: her far legs, {far}, aren't darker than her near legs, {near}"
        if [is_orange(hoof) for hoof in seen["hoof"]] != [False, False, moment == "called", False]:
            yield f"{moment}: the wrong hooves are orange: {seen['hoof']}"


def chart_faults(name, spots):
    rows = read_rows(f"tmp/screenshots/{name}.png", max(y for _, _, y in spots) + 1)
    colors = [(kind, rows[y][x]) for kind, x, y in spots]
    panel = dict(colors)["panel"]
    if (sum(panel) < 384) != name.endswith("dark"):
        yield f"the panel is {panel}"
    for leg in LEGS:
        bars = [color for kind, color in colors if kind == leg]
        if len(bars) < 2:
            yield f"the {leg} doesn't have a bar for each stride"
        for bar in bars:
            if math.dist(bar, panel) < 80:
                yield f"a bar of the {leg}, {bar}, doesn't stand out from {panel}"
            if has_orange_hue(bar) != (leg in name):
                yield f"a bar of the {leg} is the wrong color: {bar}"


def pad_faults(name, spots):
    _, truth, called, _ = name.split("-")
    rows = read_rows(f"tmp/screenshots/{name}.png", max(y for _, _, y in spots) + 1)
    colors = {answer: rows[y][x] for answer, x, y in spots}
    plain = next(color for answer, color in colors.items() if answer not in (truth, called))
    if math.dist(colors[truth], plain) < 60:
        yield f"the answer, {colors[truth]}, doesn't stand out from {plain}"
    for answer, color in colors.items():
        if has_green_hue(color) != (answer == truth == called):
            yield f"the button for {answer} is the wrong color: {color}"


def take(call):
    """Runs a call that takes pictures, and returns the spots that it lists for each."""
    command = ["stet", "eval", "--json", "--for", "5m", "site/src/helpers/portraits.tests", call]
    output = subprocess.run(command, stdout=subprocess.PIPE, text=True, check=True).stdout
    pictures = {}
    for name, kind, x, y in re.findall(r"@ ([\w-]+) (\w+) (\d+) (\d+);", output):
        pictures.setdefault(name, []).append((kind, int(x), int(y)))
    return pictures


def main():
    # Each has four limbs, four hooves, four prints, a body and a head.
    cows = take("take_portraits(each(Coat.all))")
    assert len(cows) >= 6 and all(len(parts) == 14 for parts in cows.values()), cows
    found = [f"{coat}, {fault}" for coat, parts in cows.items() for fault in faults(coat, parts)]

    # There's one for each of the five answers, in light and in dark.
    charts = take("take_chart(each(legs.answers), each(false, true))")
    assert len(charts) == 10, charts
    found += [f"{name}: {fault}" for name, spots in charts.items() for fault in chart_faults(name, spots)]

    # A sound cow and a lame one each get a right call and two wrong ones, in light and in dark.
    hind, front = "Answer.sore(:left_hind)", "Answer.sore(:right_front)"
    pads = take(f"take_pad(each(Answer.sound, {hind}), each(Answer.sound, {hind}, {front}), each(false, true))")
    assert len(pads) == 12 and all(len(spots) == 5 for spots in pads.values()), pads
    found += [f"{name}: {fault}" for name, spots in pads.items() for fault in pad_faults(name, spots)]
    sys.exit("\n".join(found) or None)


main()
