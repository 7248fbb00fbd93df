# terrain-correct

Removes the pull of the surrounding hills and valleys from gravity readings. It sums the effect of every cell of an elevation grid at every station, and chooses the rock density that leaves the readings least correlated with height (Nettleton's method). It prints the corrected values, a map, and the stations that need better terrain data.

    stet build -o tmp/terrain-correct
    tmp/terrain-correct example/stations.csv example/readings.csv example/terrain.asc

The example is a made-up survey over a buried sphere, which shows up as the dark patch on its map. Its report begins:

    Density: 2.427 g/cm3, chosen from 36 of 38 stations
    Correlation of corrected gravity with height: 0.000
    Terrain corrections match a plain sum within 0.1% + 0.0024 mGal

    Corrected values, in m and mGal
    station  height   reading  free air     slab  terrain  corrected  flags
    A1       469.50  4101.724   144.888  -47.782    1.640   4200.470

## Input
`terrain-correct STATIONS READINGS GRID` takes three files. Positions and heights are in meters, in one projection and above one datum.

| File | Format |
|-|-|
| STATIONS | CSV with the columns `station`, `easting`, `northing` and `height` |
| READINGS | CSV with the columns `station` and `gravity`, in mGal, already corrected for drift, tides and latitude. A station's readings are averaged, and refused if they're more than 1 mGal apart |
| GRID | An Esri ASCII grid (.asc). `NODATA_value` marks a gap, or -9999 if there's none. Any other height at or below -9,999 m is refused. If there are `nrows` or `ncols` lines of heights, each has to hold `ncols` of them. With any other number of lines, the grid is read as wrapped |

- `--margin METERS` is how much terrain a station needs on every side. It's 1000 by default.
- `--density DENSITY` uses that density, in g/cm³, and doesn't choose one.

The exit code is 1 for invalid input or if no density can be chosen, 2 for a wrong command line or a file that can't be read, and 3 if output was lost.

### Limits of the checks
Some damage can't be seen, and gives wrong numbers with exit code 0:
- In a wrapped grid only the total number of heights is checked. So it can hide swapped `ncols` and `nrows`, or a height that's missing in one place and extra in another.
- A last line needs no line end, so a file that's cut inside its last number is read as it stands, such as 4112 for 4112.803.
- A grid in degrees passes for meters if its cells are 0.01 or more. Its stations are flagged `edge`, but with `--density` they get terrain corrections of nearly zero.
- An undeclared gap mark above -9,999 and up to 12,000, such as -999 or 0, is taken for a height.
- A mistyped reading is only caught if a repeat is more than 1 mGal from it. A mistyped height may get the `height` flag, but still helps to choose the density.
- A grid that's rewritten during a run, and keeps its size and modification time, gives a mix of the old and new heights.

And some good grids are refused:
- One of the deepest ocean trenches, which reach below -9,999 m.
- A wrapped one that happens to have `nrows` or `ncols` lines, such as 100 columns by 10 rows with ten heights to a line, or one column on a single line. Write it with a row on each line.

## Output
`corrected` is the complete Bouguer anomaly: the reading, plus the `free air`, `slab` and `terrain` corrections. The Earth is taken as flat, each cell as a flat-topped prism, and gaps and all that's beyond the grid as level with the station.

| Flag | The station is | Helps choose the density |
|-|-|-|
| `edge` | within the margin of the grid's edge, or outside the grid | no |
| `gap` | within the margin of a gap | no |
| `height` | over 2 m above or below all of the nine cells around it | yes |
| `coarse` | getting over 0.1 mGal from those nine cells (at 2.67 g/cm³), so their flat tops matter | yes |

## Tolerance and speed
Before it's rounded for printing, a terrain correction is **within 0.1%, plus 0.001 mGal for each g/cm³,** of the sum of every cell's exact prism formula.

The 16 cells nearest to a station get that formula. The rest are summed 16 at a time with SIMD, as cells or as blocks of 4 x 4, 8 x 8 and so on. Each block comes with a bound on its error, and one whose bound is too large is split, so rough ground gets finer blocks than smooth ground. The bounds are added up for each station, and a station whose total doesn't fit the tolerance is summed again more finely. On ordinary mountains the real error is around a hundredth of the tolerance.

The grid is read in pieces on all cores, and only a strip of it is in memory at a time. One that comes through a pipe is kept whole. src/terrain.stet has the plan, src/scan.stet the reading, and src/series.stet the mathematics.

`bench/make.py FOLDER` writes a survey of 50,000 stations on 5,000 x 5,000 cells (200 MB), with and without gaps. On four cores with AVX-512, either takes about 0.1 s and 33 MB, and with only AVX2 about a quarter longer. Rougher ground takes longer, since it needs finer blocks and may need the grid to be read again: with slopes of 70 degrees from cell to cell, such a survey takes about 0.4 s. Among a city's walls on half-meter cells it takes about 3 s, and if one cell in a hundred is a pit at -9,998 m, two and a half minutes.

## What's proved, and what's tested
The proofs are of the code that the command runs, for every grid and survey, on runs that don't crash. A module says what's claimed of it, and src/proofs has the longer reasons.

Proved:
- **Each known cell counts exactly once for each station:** as one of its 16 nearest cells, or alone or inside a block in one area of its zone, or inside one block beyond the zone. The station's sum is just what the vector code adds up from those terms. The claim is on `terrain.sum`, and rests on `fine.Walker.sum`, `coarse.Walker.sum` and `Tally.add`.
- **Each height of the file reaches its own cell.** The file's pieces join up and cut no word, if it doesn't change meanwhile. In whatever order the cores finish them, each height that's read goes to its own place in the grid, no area is handed out twice or skipped, and a pass only gives a result if the pieces held `ncols` x `nrows` heights.
- **A station's whole error bound is checked on every run.** It's proved that the bound has that of each block and cell in the sum, both in the zone and beyond it, and that no sum is kept unless its bound fits the tolerance. The 16 nearest cells get the exact formula, and have no bound.
- A station is flagged `edge` exactly when it's within the margin of the grid's edge, or outside the grid. One that's within the margin of a gap is flagged `gap`. Both allow a micrometer for rounding.
- The density is chosen from a list that has no station of either kind in it.
- A set of readings has a mean exactly when it isn't empty and no two are more than 1 mGal apart, allowing a millionth for rounding. That the CSV readers put each reading in its station's set, and report that mean or refuse the file, is only tested.
- Each station's row is passed on to be printed, and ends in its flags. If its name is plain ASCII, the row starts with that name and has no other flag. That the numbers between them are right is only tested.

Where those proofs stop:
- **At the lock that the cores share** (src/scan.stet). It's proved that a core which gets right jobs hands in right results, and that an agenda which gets right results keeps a right tally and hands out right jobs. The prover can't follow values through the lock, so joining those two is left to the reader. The claims about counting cells, the bound and gaps suppose that each pass returns a right tally. That no area is missed or added twice is checked on every run, and whole passes are tested with the cores in many orders.
- **At what a term is worth.** It's proved which cells a block stands for, and that a block with any ground in it is never passed over. That its mean height and other moments are those of its cells is only tested. So are the formulas for a cell and a block, including where they place it, and that a gap or a level cell adds nothing. The 16 nearest cells are left out of their area's sum by making them level.
- **At a station's place.** Turning its easting and northing into a place among the cells is only tested. The sums and the `gap` flag start from that place.
- **At the text.** Turning a piece's words into heights is only tested, and so is writing the report's bytes to standard output.

Only tested:
- The tolerance, against a plain sum by the textbook formula, on hills, cliffs, spikes, noise and gaps, and in the built program on nine million cells. The error bound's form was derived by hand and its constants were found numerically, so that it really bounds the error is only tested.
- That a grid is refused if its lines don't fit its header, or if it has an undeclared mark, and that the right line is named. The tests draw layouts and words, and run the built program on large files and through a pipe.
- That a grid's file which changes is read again, whole. The test rewrites it in six ways, before each of the command's file operations in turn.
- That a station's correction doesn't depend on the other stations, or on how the cores share the work.
- That no other density leaves less correlation with height, and that each station with terrain all around does help to choose it.
- That no terrain correction is negative, and level ground gives none.
- That rounding doesn't flag a station which is exactly at the margin.
- The `height` and `coarse` flags, and that a station with no gap within the margin isn't flagged `gap`.
- The readers of the CSV files and the grid's header, the rest of the report, and the map. The fast readers and the report's tables are compared with plain versions.
