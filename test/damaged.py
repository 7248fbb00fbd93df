#!/usr/bin/env python3
"""Checks the built program's refusals on files of many pieces, read in place and through a pipe."""
import os
import random
import subprocess

COLUMNS, ROWS, STATIONS = 1500, 1100, 20_000

random.seed(1)
# Every other row is a run of one shape, so that both fast readers are used.
even = [f"{1000 + x / 10:.2f}" for x in range(COLUMNS)]
mixed = [f"{1000 + x / 10:g}" for x in range(COLUMNS)]
rows = [mixed if y % 2 else even for y in range(ROWS)]

with open("stations.csv", "w") as stations:
    stations.write("station,easting,northing,height\n")
    for n in range(STATIONS):
        x, y = random.randrange(COLUMNS), random.randrange(ROWS)
        stations.write(f"S{n},{x * 10 + 5},{y * 10 + 5},{even[x]}\n")
readings = "station,gravity\n" + "".join(f"S{n},4098.844\n" for n in range(STATIONS))


def grid(lines, columns=COLUMNS, rows=ROWS):
    """The heights start on line 8."""
    header = f"ncols {columns}\nnrows {rows}\nxllcorner 0\nyllcorner 0\ncellsize 10\n"
    return f"{header}NODATA_value -32768\n\n" + "\n".join(map(" ".join, lines))


def run(grid_text, readings_text=readings):
    for name, text in ("grid.asc", grid_text), ("readings.csv", readings_text):
        with open(name, "w") as file:
            file.write(text)

    command = [os.environ["PROGRAM"], "--density=2.67", "stations.csv", "readings.csv"]
    in_place = subprocess.run([*command, "grid.asc"], capture_output=True, text=True)
    piped = subprocess.run([*command, "/dev/stdin"], capture_output=True, text=True, input=grid_text)
    result = in_place.returncode, in_place.stdout, in_place.stderr
    assert result == (piped.returncode, piped.stdout, piped.stderr.replace("/dev/stdin", "grid.asc"))
    return result


def expect_refusal(result, message):
    assert result == (1, "", f"terrain-correct: {message}\n"), (result[0], result[2], message)


good = run(grid(rows))
assert good[0] == 0, good[2]

heights = [height for row in rows for height in row]
for width in 1, 10, COLUMNS - 1, len(heights):
    assert run(grid(heights[i : i + width] for i in range(0, len(heights), width))) == good, width

expect_refusal(
    run(grid(rows, ROWS, COLUMNS)), "grid.asc: line 8: it has 1500 heights, but needs 1100 (ncols)"
)

for y in 0, 701, ROWS - 2:
    uneven = [*rows[:y], rows[y][1:], *rows[y + 1 : -1], [*rows[-1], "1000"]]
    expect_refusal(
        run(grid(uneven)), f"grid.asc: line {8 + y}: it has 1499 heights, but needs 1500 (ncols)"
    )

    marked = [*rows[:y], [*rows[y][:900], "-9999.0", *rows[y][901:]], *rows[y + 1 :]]
    expect_refusal(
        run(grid(marked)),
        f'grid.asc: line {8 + y}: "-9999.0" is at or below -9,999 m, '
        "so it may be a gap that NODATA_value doesn't declare",
    )

expect_refusal(
    run(grid(rows), f"{readings}S3,4089.844\n"),
    'readings.csv: "S3" has readings of 4089.844 and 4098.844, which are more than 1 mGal apart',
)
