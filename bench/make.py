#!/usr/bin/env python3
"""Writes the survey that the program is timed on: bench/make.py FOLDER [ROUGHNESS]

It has 50,000 stations on 5,000 x 5,000 cells of 10 m. full.asc is the whole grid, and gaps.asc
lacks a tenth of it. ROUGHNESS is the share of the bumps' height that's left at half their width.
"""
import os
import random
import sys
from math import sin, sqrt

SIDE, CELL, RELIEF, STATIONS = 5000, 10, 1500, 50_000
LAKES = (1200, 1500, 230), (3500, 900, 160), (2600, 3100, 280), (4000, 3900, 190), (900, 3800, 120)


def refine(line):
    """Doubles a line's resolution, by cutting its corners."""
    return [mix for a, b in zip(line, line[1:]) for mix in (0.75 * a + 0.25 * b, 0.25 * a + 0.75 * b)]


def mountains(roughness):
    rows, bump = [[random.uniform(-1, 1) for _ in range(7)] for _ in range(7)], 1
    while len(rows) < SIDE:
        bump *= roughness
        finer = zip(*map(refine, zip(*map(refine, rows))))
        rows = [[height + bump * (2 * random.random() - 1) for height in row] for row in finer]

    rows = [row[:SIDE] for row in rows[:SIDE]]
    low, high = min(map(min, rows)), max(map(max, rows))
    return [[600 + (height - low) * RELIEF / (high - low) for height in row] for row in rows]


def gaps_in(y):
    """The ranges of columns that a row lacks: a ragged border, and the lakes."""
    if not 85 <= y < SIDE - 85:
        return [(0, SIDE)]
    border = [(0, int(110 + 40 * sin(y / 170))), (SIDE - 40 - y // 50, SIDE)]
    chords = [(x, int(sqrt(r * r - (y - mid) ** 2))) for x, mid, r in LAKES if abs(y - mid) < r]
    return border + [(x - half, x + half) for x, half in chords]


random.seed(1)
ground = mountains(float(sys.argv[2]) if len(sys.argv) > 2 else 0.58)
os.makedirs(sys.argv[1], exist_ok=True)
os.chdir(sys.argv[1])

with open("full.asc", "w") as full, open("gaps.asc", "w") as clipped:
    for grid in full, clipped:
        grid.write(f"ncols {SIDE}\nnrows {SIDE}\nxllcorner 500000\nyllcorner 4000000\n")
        grid.write(f"cellsize {CELL}\nNODATA_value -9999\n")
    for y, row in enumerate(ground):
        words = [f"{height:.2f}" for height in row]
        full.write(" ".join(words) + "\n")
        for start, end in gaps_in(y):
            words[start:end] = ["-9999"] * (end - start)
        clipped.write(" ".join(words) + "\n")

with open("stations.csv", "w") as stations, open("readings.csv", "w") as readings:
    stations.write("station,easting,northing,height\n")
    readings.write("station,gravity\n")
    for n in range(STATIONS):
        x, y = random.random() * SIDE, random.random() * SIDE
        height = ground[int(y)][int(x)]
        stations.write(f"S{n},{500_000 + x * CELL:.2f},{4_000_000 + (SIDE - y) * CELL:.2f},{height:.2f}\n")
        for _ in range(2):
            readings.write(f"S{n},{979_000 - (0.3086 - 0.04193 * 2.6) * height + random.random():.3f}\n")
