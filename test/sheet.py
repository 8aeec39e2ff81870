#!/usr/bin/env python3
"""Checks the rules on whole drawings from the built program, knowing nothing but the SVG."""
import math
import os
import re
import subprocess
import xml.etree.ElementTree as ElementTree

SVG = "{http://www.w3.org/2000/svg}"
INKSCAPE = "{http://www.inkscape.org/namespaces/inkscape}"
CELL = 20  # in the file's units, which are hundredths of a millimetre
COLUMNS, ROWS = 29700 // CELL, 42000 // CELL
FIRST_ROW, LAST_ROW = 1000 // CELL, 41000 // CELL - 1  # where the water comes in and goes out
PAPER, INK, VOID = 0, 1, 2
COLOURS = {"black": "#17151a", "brown": "#964715"}

CASES = [
    ["--black-sells", "fish"],
    ["--seed", "-9223372036854775808"],
    ["--seed", "7", "--black", "I", "--brown", ".", "--black-sells", "i", "--brown-sells", "?"],
    [
        "--seed", "8",
        "--black", "Jumbo Quick Brown Fox Amazes Wary Village Pig",
        "--brown", "Sphinx of Black Quartz, Judge My Vow 0123456789",
        "--black-sells", "second-hand penny farthing bicycles & more",
        "--brown-sells", "jackdaws love my big sphinx of quartz: niño, ça + å",
    ],
]


def read_layers(text):
    """Returns each layer's strokes, and checks that a pen can draw everything in the file."""
    layers = {}
    title, *groups = ElementTree.fromstring(text)
    assert title.tag == SVG + "title"
    for place, (group, ink) in enumerate(zip(groups, COLOURS, strict=True), 1):
        # Any other attribute could move, hide or recolour the strokes.
        assert group.tag == SVG + "g" and group.attrib == {
            "id": ink,
            INKSCAPE + "groupmode": "layer",
            INKSCAPE + "label": f"{place} {ink}",
            "fill": "none",
            "stroke": COLOURS[ink],
            "stroke-width": "25",
            "stroke-linecap": "round",
            "stroke-linejoin": "round",
        }, f"the {ink} layer isn't set up for its pen"
        strokes = layers[ink] = []
        for path in group:
            assert path.tag == SVG + "path" and list(path.attrib) == ["d"]
            assert re.fullmatch(r"M\d+ \d+l-?\d+ -?\d+( -?\d+ -?\d+)*", path.get("d"))
            numbers = [int(number) for number in re.findall(r"-?\d+", path.get("d"))]
            x = y = 0
            stroke = []
            for dx, dy in zip(numbers[::2], numbers[1::2]):
                x, y = x + dx, y + dy
                assert 500 <= x <= 29200 and 500 <= y <= 41500, "a stroke is in the margin"
                stroke.append((x, y))
            strokes.append(stroke)
    return layers


def inked_cells(strokes):
    """The cells that the middle of the pen passes through."""
    cells = set()
    for stroke in strokes:
        for (x0, y0), (x1, y1) in zip(stroke, stroke[1:]):
            steps = max(abs(x1 - x0), abs(y1 - y0)) // (CELL - 1) + 1
            for step in range(steps + 1):
                x = x0 + (x1 - x0) * step // steps
                y = y0 + (y1 - y0) * step // steps
                cells.add(y // CELL * COLUMNS + x // CELL)
    return cells


def offsets(radius):
    reach = range(-int(radius), int(radius) + 1)
    return [y * COLUMNS + x for y in reach for x in reach if math.hypot(x, y) <= radius]


def silhouette(cells, start):
    """Floods the bare paper from `start`. Returns the area, and the cells at its edges."""
    sheet = bytearray(COLUMNS * ROWS)
    for cell in cells:
        sheet[cell] = INK
    area, edges, pending = 0, [], [start]
    while pending:
        cell = pending.pop()
        row = cell // COLUMNS
        if sheet[cell] != PAPER or not FIRST_ROW <= row <= LAST_ROW:
            continue
        left = sheet.rfind(INK, row * COLUMNS, cell) + 1
        right = sheet.find(INK, cell, (row + 1) * COLUMNS)
        assert left > 0 and right > 0, "the silhouette leaks off the sheet"
        sheet[left:right] = bytes([VOID]) * (right - left)
        area += right - left
        edges += [left, right - 1]
        for shift in (-COLUMNS, COLUMNS):
            runs = re.finditer(b"\0+", sheet[left + shift : right + shift])
            pending += [left + shift + run.start() for run in runs]
    return area, edges


def check(arguments):
    text = subprocess.run([os.environ["PROGRAM"], *arguments], check=True, capture_output=True).stdout
    layers = read_layers(text)
    assert list(layers) == ["black", "brown"]
    black, brown = inked_cells(layers["black"]), inked_cells(layers["brown"])

    for offset in offsets(2.3):
        assert black.isdisjoint(cell + offset for cell in brown), "the inks come too close"

    # Each layer's gap must be hugged all the way round by the other ink, and hold half the water.
    top = (FIRST_ROW + 5) * COLUMNS
    brown_water, brown_edges = silhouette(black, top + 20000 // CELL)
    black_water, black_edges = silhouette(brown, top + 9700 // CELL)
    near = offsets(7)
    for edges, rival in ((brown_edges, brown), (black_edges, black)):
        for edge in edges:
            assert any(edge + offset in rival for offset in near), "a silhouette isn't exact"
    share = black_water / (black_water + brown_water)
    assert abs(share - 0.5) < 0.001, f"black has {share:.2%} of the water"
    assert black_water * CELL**2 > 0.38 * 29700 * 42000


for case in CASES:
    print(case)
    check(case)
