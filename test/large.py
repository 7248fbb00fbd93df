#!/usr/bin/env python3
"""Checks the built program's vector code against a plain sum, on 9 million cells and 10,000 stations.

The ground is a patchwork of level terraces and gaps that don't line up with the program's blocks.
Cells of one height add up to one prism, so the exact answer takes only a term for each terrace.
"""
import os
import random
import subprocess
from bisect import bisect
from math import atan2, log, sqrt

SIDE, CELL, STATIONS, CHECKED, DENSITY = 3001, 10, 10_000, 300, 2.67

random.seed(1)
xs, ys = ([0, *sorted(random.sample(range(1, SIDE), 29)), SIDE] for _ in range(2))
terraces = [
    [None if random.random() < 0.03 else random.randrange(800, 2400) for _ in xs[1:]] for _ in ys[1:]
]

with open("grid.asc", "w") as grid:
    grid.write(f"ncols {SIDE}\nnrows {SIDE}\nxllcorner 0\nyllcorner {-SIDE * CELL}\ncellsize {CELL}\n")
    for j, row in enumerate(terraces):
        line = "".join(f"{top or -9999} " * (xs[i + 1] - xs[i]) for i, top in enumerate(row))
        grid.write(f"{line}\n" * (ys[j + 1] - ys[j]))

places = []
with open("stations.csv", "w") as stations, open("readings.csv", "w") as readings:
    stations.write("station,easting,northing,height\n")
    readings.write("station,gravity\n")
    for n in range(STATIONS):
        x, y = random.uniform(0, SIDE), random.uniform(0, SIDE)
        height = terraces[bisect(ys, y) - 1][bisect(xs, x) - 1] or 1000
        places.append((x, y, height))
        stations.write(f"S{n},{x * CELL},{-y * CELL},{height}\n")
        readings.write(f"S{n},0\n")


def corner(x, y, z):
    r = sqrt(x * x + y * y + z * z)
    return x * log(y + r) + y * log(x + r) - z * atan2(x * y, z * r)


def correction(x, y, height):
    pull = 0
    for j, row in enumerate(terraces):
        for i, top in enumerate(row):
            if top is None:
                continue
            for a, b in (0, 0), (0, 1), (1, 0), (1, 1):
                dx, dy = (xs[i + a] - x) * CELL, (ys[j + b] - y) * CELL
                pull += (-1) ** (a + b) * (corner(dx, dy, 0) - corner(dx, dy, abs(top - height)))
    return 6.6743e-3 * DENSITY * pull


command = [os.environ["PROGRAM"], "stations.csv", "readings.csv", "grid.asc", f"--density={DENSITY}"]
lines = subprocess.run(command, check=True, stdout=subprocess.PIPE, text=True).stdout.splitlines()
first = next(i for i, line in enumerate(lines) if line.startswith("S0 "))

worst = 0
for n, (x, y, height) in enumerate(places):
    cells = lines[first + n].split()
    assert cells[0] == f"S{n}", cells
    assert ("edge" in cells) == (min(x, y, SIDE - x, SIDE - y) * CELL < 1000), cells
    if n < CHECKED:
        exact = correction(x, y, height)
        share = abs(float(cells[5]) - exact) / (0.001 * exact + 0.001 * DENSITY)
        assert share <= 1, (cells, exact)
        worst = max(worst, share)


def report_choosing(*options):
    return subprocess.run([*command[:-1], *options], check=True, capture_output=True, text=True).stdout


def profile_report(count):
    return report_choosing("--profile", ",".join(f"S{n}" for n in reversed(range(count))))


assert profile_report(STATIONS) == report_choosing()
from_profile = profile_report(CHECKED).splitlines()[0]

# A station's line doesn't depend on how the cores share out the work, or on the other stations.
for name in "stations.csv", "readings.csv":
    with open(name, "r+") as file:
        file.truncate(sum(map(len, file.readlines()[: 1 + CHECKED])))
one_core = {**os.environ, "STET_CORES": "1"}
alone = subprocess.run(command, check=True, stdout=subprocess.PIPE, text=True, env=one_core).stdout
for line, again in zip(lines[first:], alone.splitlines()[first : first + CHECKED]):
    assert line.split() == again.split(), (line, again)

# Those stations alone give the density that they gave as a profile.
assert report_choosing().splitlines()[0] == from_profile.replace(f"{STATIONS:,}", str(CHECKED))

print(f"the worst error is {worst:.1%} of the tolerance")
