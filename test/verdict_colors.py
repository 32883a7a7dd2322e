#!/usr/bin/env python3
"""Checks the color that each verdict is really drawn in, in the light theme and in the dark.

A page test can read a pixel only from a canvas, and this page has none. So figures.tests takes
pictures in Chromium and says where each verdict is in them, and this reads their pixels.
"""
import colorsys
import math
import re
import struct
import subprocess
import sys
import zlib
from collections import Counter

# The steps of season_of_every_verdict are a real gain, a real loss, two within scatter, two
# provisional and one that isn't measured.
STEPS = ["green", "red", "gray", "gray", "amber", "amber", "gray"]
EXPECTED = {
    "ledger": {
        ".steps .verdict": STEPS,
        ".steps .figure[data-verdict]": STEPS,
        ".steps .solid": STEPS[:4],
    },
    "tree": {".node .dot": ["gray"] + STEPS},
}


def photograph(name, screen, selectors, is_dark):
    """Returns each selector's boxes in the picture, as (left, top, right, bottom)."""
    quoted = ", ".join(f'"{selector}"' for selector in selectors)
    line = f'photograph("{name}", "{screen}", [{quoted}], {str(is_dark).lower()})'
    command = ["stet", "eval", "site/src/views/figures.stet", "--for", "2m", line]
    ran = subprocess.run(command, capture_output=True, text=True)
    found = re.search(r'=> "([-\d. ;|]+)"', ran.stdout)
    if not found:
        sys.exit(f"No picture was taken.\n{ran.stdout}{ran.stderr}")
    return [
        [tuple(math.floor(float(n)) for n in box.split()) for box in boxes.split(";")]
        for boxes in found[1].split("|")
    ]


def read_png(path, width, height):
    """Returns the top left part of an RGB picture, as rows of bytes."""
    with open(path, "rb") as file:
        data = file.read()
    full_width, _, depth, kind, _, _, interlace = struct.unpack(">IIBBBBB", data[16:29])
    assert (depth, kind, interlace) == (8, 2, 0), "the picture isn't plain RGB"
    packed, at = b"", 8
    while at < len(data):
        size, chunk = struct.unpack(">I4s", data[at : at + 8])
        if chunk == b"IDAT":
            packed += data[at + 8 : at + 8 + size]
        at += size + 12

    raw, stride = zlib.decompress(packed), 1 + 3 * full_width
    rows, above = [], bytes(3 * width)
    for start in range(0, height * stride, stride):
        method, row = raw[start], bytearray(raw[start + 1 : start + 1 + 3 * width])
        for i in range(len(row)):
            left, corner = (row[i - 3], above[i - 3]) if i >= 3 else (0, 0)
            row[i] = (row[i] + predict(method, left, above[i], corner)) % 256
        rows.append(row)
        above = row
    return rows


def predict(method, left, up, corner):
    if method < 4:
        return (0, left, up, (left + up) // 2)[method]
    return min((left, up, corner), key=lambda value: abs(left + up - corner - value))


def ink_in(rows, box):
    """The commonest color in the box that stands out from the ground at its corner."""
    left, top, right, bottom = box
    pixels = [
        tuple(rows[y][3 * x : 3 * x + 3]) for y in range(top, bottom) for x in range(left, right)
    ]
    inked = Counter(pixel for pixel in pixels if math.dist(pixel, pixels[0]) > 100)
    return inked.most_common(1)[0][0] if inked else None


def name_of(color):
    if color is None:
        return "invisible"
    hue, saturation, _ = colorsys.rgb_to_hsv(*(part / 255 for part in color))
    degrees = hue * 360
    if saturation < 0.25:
        return "gray"
    if degrees < 15 or degrees > 345:
        return "red"
    if 30 < degrees < 50:
        return "amber"
    if 100 < degrees < 170:
        return "green"
    return f"rgb{color}"


def main():
    faults = []
    for theme in ["light", "dark"]:
        for screen, expected in EXPECTED.items():
            name = f"verdicts-{screen}-{theme}"
            groups = photograph(name, screen, expected, theme == "dark")
            width, height = (max(box[i] for boxes in groups for box in boxes) for i in (2, 3))
            rows = read_png(f"tmp/screenshots/{name}.png", width, height)
            assert (max(rows[-1][:3]) < 128) == (theme == "dark"), f"{name} has the wrong theme"
            for (selector, colors), boxes in zip(expected.items(), groups, strict=True):
                seen = [name_of(ink_in(rows, box)) for box in boxes]
                if seen != colors:
                    faults.append(f"In the {theme} theme, {selector} is {seen}, and not {colors}.")
    if faults:
        sys.exit("\n".join(faults))


main()
