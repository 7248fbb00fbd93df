#!/usr/bin/env python3
"""Checks the built program against a plain sum, with 50,000 stations on 5,000 x 5,000 cells, one
inset as large, and 200 of 300 x 300 that overlap it and each other.

Each grid is a patchwork of level terraces and gaps. A terrace is (left, top, right, bottom, height),
in squares from the northwest corner. The exact answer takes only a term for each piece of one.
"""
import os
import random
import subprocess
from math import atan2, hypot, log, sqrt

SIDE, CUTS, SQUARE, STATIONS, CHECKED, DENSITY = 5000, 15, 2, 50_000, 60, 2.67

random.seed(1)


def write_grid(name, left, top, side, cuts, steps):
    """Returns its terraces. Each of its cells is `cuts` squares wide."""
    xs, ys = ([0, *sorted(random.sample(range(1, side), steps - 1)), side] for _ in range(2))
    terraces = []
    with open(name, "w") as grid:
        grid.write(f"ncols {side}\nnrows {side}\ncellsize {cuts * SQUARE}\nNODATA_value -1\n")
        grid.write(f"xllcorner {left * SQUARE}\nyllcorner {-(top + side * cuts) * SQUARE}\n")
        for north, south in zip(ys, ys[1:]):
            line = ""
            for west, east in zip(xs, xs[1:]):
                is_gap = terraces and random.random() < 0.1
                height = None if is_gap else random.randrange(800, 1000)
                line += f"{height or -1} " * (east - west)
                terraces.append(
                    (left + west * cuts, top + north * cuts, left + east * cuts, top + south * cuts, height)
                )
            grid.write(f"{line}\n" * (south - north))
    return terraces


def without(piece, cover):
    """What's left of a piece, as up to four."""
    left, top, right, bottom, height = piece
    west, north = max(left, cover[0]), max(top, cover[1])
    east, south = min(right, cover[2]), min(bottom, cover[3])
    if west >= east or north >= south:
        return [piece]
    sides = (left, top, right, north), (left, south, right, bottom)
    sides += (left, north, west, south), (east, north, right, south)
    return [(a, b, c, d, height) for a, b, c, d in sides if a < c and b < d]


pieces = write_grid("grid.asc", 0, 0, SIDE, CUTS, 30)
boxes = [(random.randrange(28_000, 38_000), random.randrange(28_000, 38_000), 300) for _ in range(200)]
boxes.insert(100, (30_007, 30_011, SIDE))
insets = [write_grid(f"{n}.asc", *box, 1, 20 if box[2] == SIDE else 2) for n, box in enumerate(boxes)]
covers = [terrace for inset in reversed(insets) for terrace in inset if terrace[4]]
for cover in covers:
    pieces = [rest for piece in pieces for rest in without(piece, cover)] + [cover]

# Most stations are on or beside an inset. Some are on a line between squares.
places = []
with open("stations.csv", "w") as stations, open("readings.csv", "w") as readings:
    stations.write("station,easting,northing,height\n")
    readings.write("station,gravity\n")
    for n in range(STATIONS):
        left, top, side = random.choice(boxes) if n % 10 else (0, 0, SIDE * CUTS)
        x, y = (start + random.randrange(-200, 4 * side + 200) / 4 for start in (left, top))
        places.append((x, y, random.randrange(800, 1000)))
        stations.write(f"S{n},{x * SQUARE},{-y * SQUARE},{places[-1][2]}\n")
        readings.write(f"S{n},0\n")


def corner(x, y, z):
    r = sqrt(x * x + y * y + z * z)
    across = x and x * log(y + r if y >= 0 else (x * x + z * z) / (r - y))
    along = y and y * log(x + r if x >= 0 else (y * y + z * z) / (r - x))
    return across + along - z * atan2(x * y, z * r)


def correction(x, y, height):
    pull = 0
    for left, top, right, bottom, level in pieces:
        if level:
            for a, b, sign in (left, top, 1), (right, top, -1), (left, bottom, -1), (right, bottom, 1):
                dx, dy = (a - x) * SQUARE, (b - y) * SQUARE
                pull += sign * (corner(dx, dy, 0) - corner(dx, dy, abs(level - height)))
    return 6.6743e-3 * DENSITY * pull


command = [os.environ["PROGRAM"], "stations.csv", "readings.csv", "grid.asc", f"--density={DENSITY}"]
command += [f"--inset={n}.asc" for n in range(len(insets))]
lines = subprocess.run(command, check=True, capture_output=True, text=True).stdout.splitlines()

on_insets = sum(any(a <= x < c and b <= y < d for a, b, c, d, _ in covers) for x, y, _ in places)
assert lines[3] == f"Insets give the ground under {on_insets:,} of 50,000 stations", lines[3]

first = next(i for i, line in enumerate(lines) if line.startswith("S0 "))
gaps = [piece for piece in pieces if not piece[4]]
worst = 0
for n, (x, y, height) in enumerate(places[: 20 * CHECKED]):
    cells = lines[first + n].split()
    to_gap = min(hypot(max(a - x, 0, x - c), max(b - y, 0, y - d)) for a, b, c, d, _ in gaps)
    assert cells[0] == f"S{n}" and ("gap" in cells) == (to_gap * SQUARE < 1000), cells
    if n < CHECKED:
        exact = correction(x, y, height)
        share = abs(float(cells[5]) - exact) / (0.001 * exact + 0.001 * DENSITY)
        assert share <= 1, (cells, exact)
        worst = max(worst, share)

print(f"the worst error is {worst:.1%} of the tolerance")
