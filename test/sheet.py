#!/usr/bin/env python3
"""Checks the rules on whole drawings from the built program, knowing nothing but the SVG.

With the argument "-", it checks the drawing on standard input instead of its own cases.
"""
import collections
import itertools
import math
import os
import re
import subprocess
import sys
import xml.etree.ElementTree as ElementTree

SVG = "{http://www.w3.org/2000/svg}"
INKSCAPE = "{http://www.inkscape.org/namespaces/inkscape}"
CELL = 20  # in the file's units, which are hundredths of a millimetre
COLUMNS, ROWS = 29700 // CELL, 42000 // CELL
FIRST_ROW, LAST_ROW = 1000 // CELL, 41000 // CELL - 1  # where the water comes in and goes out
PAPER, INK, VOID = 0, 1, 2
COLOURS = {"black": "#17151a", "brown": "#964715"}

# The row of a lobe's tip, the way that it shoves (1 is right), how far it gets past the middle, and
# the room that it leaves before the far bank.
Lobe = collections.namedtuple("Lobe", "row way reach room")

CASES = [
    ["--black-sells", "fish"],
    ["--seed", "-9223372036854775808"],
    ["--seed", "7", "--black", "I", "--brown", ".", "--black-sells", "i", "--brown-sells", "?"],
    [
        "--seed", "8",
        "--black", "Jumbo Quick Brown Fox Amazes Wary Village Pig",
        "--brown", "Sphinx of Black Quartz, Judge My Vow 0123456789",
        "--black-sells", "second-hand penny farthing bicycles & more",
        "--brown-sells", "jackdaws love my big sphinx of quartz: niño, ça + å",
    ],
]

# Scripts with the biggest lettering and the smallest, which make very different lobes.
SCRIPTS = [
    "".join(f"boast {n}: Åç\n" for n in range(1, 9)),
    "".join(f"boast {n}: {'Åç' * 8} {'Çå' * 8}\n" for n in (2, 4, 6)) + "boast 8: All of it, ça",
    # Addresses that nearly meet, with accents toward the river and tails toward the edge.
    f"black address: {'Åç' * 35}\nbrown address: {'Çå' * 15}",
]


def read_layers(text):
    """Returns each layer's strokes, and checks that a pen can draw everything in the file."""
    layers = {}
    title, *groups = ElementTree.fromstring(text)
    assert title.tag == SVG + "title"
    for place, (group, ink) in enumerate(zip(groups, COLOURS, strict=True), 1):
        # Any other attribute could move, hide or recolour the strokes.
        assert group.tag == SVG + "g" and group.attrib == {
            "id": ink,
            INKSCAPE + "groupmode": "layer",
            INKSCAPE + "label": f"{place} {ink}",
            "fill": "none",
            "stroke": COLOURS[ink],
            "stroke-width": "25",
            "stroke-linecap": "round",
            "stroke-linejoin": "round",
        }, f"the {ink} layer isn't set up for its pen"
        strokes = layers[ink] = []
        for path in group:
            assert path.tag == SVG + "path" and list(path.attrib) == ["d"]
            assert re.fullmatch(r"M\d+ \d+l-?\d+ -?\d+( -?\d+ -?\d+)*", path.get("d"))
            numbers = [int(number) for number in re.findall(r"-?\d+", path.get("d"))]
            x = y = 0
            stroke = []
            for dx, dy in zip(numbers[::2], numbers[1::2]):
                x, y = x + dx, y + dy
                stroke.append((x, y))
            # An address stands on the bottom margin, so its tails hang into it.
            bottom = 41551 if all(y > 41100 for _, y in stroke) else 41500
            for x, y in stroke:
                assert 500 <= x <= 29200 and 500 <= y <= bottom, "a stroke is in the margin"
            strokes.append(stroke)
    return layers


def inked_cells(strokes):
    """The cells that the middle of the pen passes through."""
    cells = set()
    for stroke in strokes:
        for (x0, y0), (x1, y1) in zip(stroke, stroke[1:]):
            steps = max(abs(x1 - x0), abs(y1 - y0)) // (CELL - 1) + 1
            for step in range(steps + 1):
                x = x0 + (x1 - x0) * step // steps
                y = y0 + (y1 - y0) * step // steps
                cells.add(y // CELL * COLUMNS + x // CELL)
    return cells


def offsets(radius):
    reach = range(-int(radius), int(radius) + 1)
    return [y * COLUMNS + x for y in reach for x in reach if math.hypot(x, y) <= radius]


def silhouette(cells, start):
    """Floods the bare paper from `start`. Returns the sheet, with the flooded cells as VOID."""
    sheet = bytearray(COLUMNS * ROWS)
    for cell in cells:
        sheet[cell] = INK
    pending = [start]
    while pending:
        cell = pending.pop()
        row = cell // COLUMNS
        if sheet[cell] != PAPER or not FIRST_ROW <= row <= LAST_ROW:
            continue
        left = sheet.rfind(INK, row * COLUMNS, cell) + 1
        right = sheet.find(INK, cell, (row + 1) * COLUMNS)
        assert left > 0 and right > 0, "the silhouette leaks off the sheet"
        sheet[left:right] = bytes([VOID]) * (right - left)
        for shift in (-COLUMNS, COLUMNS):
            runs = re.finditer(b"\0+", sheet[left + shift : right + shift])
            pending += [left + shift + run.start() for run in runs]
    return sheet


def edges(sheet, cells):
    """The cells of a silhouette that are beside, above or below the ink around it."""
    return {cell + step for step in offsets(1) for cell in cells if sheet[cell + step] == VOID}


def lobes(water, rival_water, way):
    """The places where a river gets more than 60 mm past the middle."""

    def reach(sheet, row):
        find = sheet.rindex if way == 1 else sheet.index
        return way * (find(VOID, row * COLUMNS, (row + 1) * COLUMNS) % COLUMNS - COLUMNS // 2)

    found = []
    rows = range(FIRST_ROW, LAST_ROW + 1)
    for is_lobe, run in itertools.groupby(rows, lambda row: reach(water, row) * CELL > 6000):
        if is_lobe:
            tip = max(run, key=lambda row: reach(water, row))
            room = reach(rival_water, tip) - reach(water, tip)
            found.append(Lobe(tip, way, reach(water, tip), room))
    return found


def check_shoves(black_water, brown_water):
    found = sorted(lobes(black_water, brown_water, 1) + lobes(brown_water, black_water, -1))
    assert [lobe.way for lobe in found] == [1, -1] * 3, "the rivers don't take turns to shove"
    for last, lobe in zip(found, found[1:]):
        assert lobe.reach > last.reach, "a boast shoves no further than the last"
        assert lobe.room < last.room, "a boast leaves its rival no less room than the last"

    # Behind each tip the rivers are rolled up together, so a row there keeps changing hands.
    for lobe in found:
        row = range(lobe.row * COLUMNS, (lobe.row + 1) * COLUMNS)
        wet = [(black_water[cell] == VOID, brown_water[cell] == VOID) for cell in row]
        owners = [is_black for is_black, is_brown in wet if is_black != is_brown]
        assert len(list(itertools.groupby(owners))) >= 6, "a lobe has no eddy"


def check(text):
    layers = read_layers(text)
    assert list(layers) == ["black", "brown"]
    black, brown = inked_cells(layers["black"]), inked_cells(layers["brown"])

    for offset in offsets(2.3):
        assert black.isdisjoint(cell + offset for cell in brown), "the inks come too close"

    # Each layer's gap must be hugged all the way round by the other ink, and hold half the water.
    top = (FIRST_ROW + 5) * COLUMNS
    brown_water = silhouette(black, top + 20000 // CELL)
    black_water = silhouette(brown, top + 9700 // CELL)
    near = offsets(7)
    for water, outline, rival in ((brown_water, black, brown), (black_water, brown, black)):
        for edge in edges(water, outline):
            assert any(edge + offset in rival for offset in near), "a silhouette isn't exact"
    black_area, brown_area = black_water.count(VOID), brown_water.count(VOID)
    share = black_area / (black_area + brown_area)
    assert abs(share - 0.5) < 0.001, f"black has {share:.2%} of the water"
    assert black_area * CELL**2 > 0.38 * 29700 * 42000

    check_shoves(black_water, brown_water)


if sys.argv[1:] == ["-"]:
    check(sys.stdin.buffer.read())
else:
    for case in CASES:
        print(case)
        check(subprocess.check_output([os.environ["PROGRAM"], *case]))
    for script in SCRIPTS:
        print(ascii(script))
        command = [os.environ["PROGRAM"], "--script", "/dev/stdin"]
        check(subprocess.check_output(command, input=script.encode()))
