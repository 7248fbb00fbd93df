"""Writes the example survey into the current folder.

The rock's density is 2.45 g/cm3, and a dense sphere is buried northeast of the middle. The readings
are worked out here by a plain sum over the grid, with 0.01 mGal of noise.
"""
import random
from math import atan2, cos, exp, log, pi, sin, sqrt

SIDE, CELL, WEST, SOUTH = 90, 40, 412_000, 5_630_000
G, DENSITY = 6.6743e-3, 2.45


def ground(x, y):
    hill = 130 * exp(-((x - 1350) ** 2 + (y - 1650) ** 2) / 520**2)
    ridge = 260 * exp(-(((y - 3300 + x / 6) / 450) ** 2))
    return round(420 + hill + ridge + 14 * sin(x / 260) * cos(y / 310), 1)


def corner(x, y, z):
    r = sqrt(x * x + y * y + z * z)
    return x * log(y + r) + y * log(x + r) - z * atan2(x * y, z * r)


def pull(x, y, height):
    total = 0
    for row, line in enumerate(heights):
        for column, top in enumerate(line):
            for i, j in (0, 0), (0, 1), (1, 0), (1, 1):
                dx, dy = (column + i) * CELL - x, (SIDE - 1 - row + j) * CELL - y
                total += (-1) ** (i + j) * (corner(dx, dy, 0) - corner(dx, dy, abs(top - height)))
    return total


def sphere(x, y, height):
    depth = height - 130
    return G * 0.6 * 4 / 3 * pi * 170**3 * depth / ((x - 2150) ** 2 + (y - 2050) ** 2 + depth**2) ** 1.5


centers = [(i + 0.5) * CELL for i in range(SIDE)]
heights = [[ground(x, y) for x in centers] for y in reversed(centers)]
places = {
    f"{'ABCDEF'[row]}{column + 1}": (1100 + 280 * column, 2500 - 280 * row)
    for row in range(6)
    for column in range(6)
}
places.update(mill=(820, 1500), bridge=(2780, 1260))

random.seed(1)
with open("stations.csv", "w") as stations, open("readings.csv", "w") as readings:
    print("station,easting,northing,height", file=stations)
    print("station,gravity", file=readings)
    for name, (x, y) in places.items():
        # E5 stands on a wall that the grid doesn't show.
        height = round(ground(x, y) + (4 if name == "E5" else 0), 1)
        rock = G * DENSITY * (2 * pi * height - pull(x, y, height))
        gravity = 4200 - 0.3086 * height + rock + sphere(x, y, height) + random.gauss(0, 0.01)
        print(f"{name},{WEST + x},{SOUTH + y},{height}", file=stations)
        print(f"{name},{gravity:.3f}", file=readings)

with open("terrain.asc", "w") as grid:
    print(f"ncols {SIDE}\nnrows {SIDE}\nxllcorner {WEST}\nyllcorner {SOUTH}\ncellsize {CELL}", file=grid)
    for line in heights:
        print(*line, file=grid)

# Lidar around E5, which does show the wall and the terrace that it holds up.
with open("lidar.asc", "w") as grid:
    print(f"ncols 25\nnrows 25\nxllcorner {WEST + 2168}\nyllcorner {SOUTH + 1332}\ncellsize 4", file=grid)
    for y in range(1430, 1332, -4):
        print(*(round(ground(x, y) + 4 * (abs(y - 1380) < 20), 1) for x in range(2170, 2268, 4)), file=grid)
