# terrain-correct

A gravity survey finds buried structures by the tiny differences that they make to gravity, but the hills and valleys around a station disturb its reading too. This command removes their pull. You give it your stations, your readings and an elevation grid. It sums the pull of every cell of the grid at every station, and chooses the rock density that leaves the readings least correlated with height (Nettleton's method). Then it prints the corrected values, a map, and the stations that need better terrain data.

## Try the example
The example is a made-up survey over a buried sphere. Run these commands from the top of the project, to build the program and correct that survey:

    stet build -o tmp/terrain-correct
    tmp/terrain-correct example/stations.csv example/readings.csv example/terrain.asc

The sphere shows up as the dark patch on the report's map. The report begins:

    Density: 2.427 g/cm3, chosen from 36 of 38 stations
    Correlation of corrected gravity with height: 0.000
    Terrain corrections match a plain sum within 0.1% + 0.0024 mGal

    Corrected values, in m and mGal
    station  height   reading  free air     slab  terrain  corrected  flags
    A1       469.50  4101.724   144.888  -47.782    1.640   4200.470

The example's rock really has a density of 2.45, and it's the sphere that pulls the whole survey's down to 2.427. So choose the density from a *profile*, a line of stations over a hill and away from what you're looking for:

    tmp/terrain-correct example/stations.csv example/readings.csv example/terrain.asc --profile A2,B2,C2,D2,E2,F2

Every station is still corrected, flagged and mapped, and the report begins:

    Density: 2.453 g/cm3, chosen from 6 of 38 stations
    Correlation of corrected gravity with height: 0.000

Station E5 is flagged `coarse`, since 40 m cells are too rough a picture of the ground at its feet. You can set a finer grid, called an *inset*, into the main one. The example has a patch of 4 m lidar for that spot:

    tmp/terrain-correct example/stations.csv example/readings.csv example/terrain.asc --inset example/lidar.asc

That clears the flag, and takes E5's terrain correction from 0.715 to 0.348 mGal. The report now begins:

    Density: 2.435 g/cm3, chosen from 36 of 38 stations
    Correlation of corrected gravity with height: 0.000
    Terrain corrections match a plain sum within 0.1% + 0.0024 mGal
    Insets give the ground under 1 of 38 stations

**This shows how to use an inset, but it makes the example's answer worse.** The example's readings were worked out from the 40 m grid, and not from the lidar. So the inset leaves E5 nearly 0.4 mGal below its neighbors, and that low is false.

## Run it on your survey
`terrain-correct STATIONS READINGS GRID` takes three files. Positions and heights are in meters, in one projection and above one datum.

| File | Format |
|-|-|
| STATIONS | A CSV file with the columns `station`, `easting`, `northing` and `height` |
| READINGS | A CSV file with the columns `station` and `gravity`, in mGal, already corrected for drift, tides and latitude. A station's readings are averaged, and refused if they're more than 1 mGal apart |
| GRID | An Esri ASCII grid (.asc). `NODATA_value` marks a gap, or -9999 if there's none, and so does any number that rounds to the same finite 32-bit float, as -999.9000244140625 does for -999.9. Any other height at or below -9,999 m is refused. If there are `nrows` or `ncols` lines of heights, each has to hold `ncols` of them. With any other number of lines, the grid is read as *wrapped*, with its line ends ignored |

- `--inset FILE` sets a finer grid into GRID. It may be repeated.
- `--margin METERS` is how much terrain a station needs on every side. It's 1000 by default.
- `--density DENSITY` uses that density, in g/cm³, and doesn't choose one.
- `--profile NAMES` chooses the density from just those stations.

The exit code is 1 for invalid input or if no density can be chosen, 2 for a wrong command line or a file that can't be read, and 3 if output was lost.

## Read the report
The `corrected` column is the complete Bouguer anomaly, which is the reading plus the `free air`, `slab` and `terrain` corrections. The Earth is taken as flat, each cell as a flat-topped prism, and gaps and all that's beyond the grid as level with the station.

Before it's rounded for printing, a terrain correction is **within 0.1%, plus 0.001 mGal for each g/cm³,** of the sum of every cell's exact prism formula. That's called the *tolerance* below.

A station that needs better terrain data gets one or more of these flags:

| Flag | The station is | Helps choose the density |
|-|-|-|
| `edge` | within the margin of the grid's edge, or outside the grid | no |
| `gap` | within the margin of a gap | no |
| `height` | over 2 m above or below all of the nine cells around it | yes |
| `coarse` | getting over 0.1 mGal from those nine cells (at 2.67 g/cm³), so their flat tops matter | yes |

The report has a map of corrected gravity, and one of the stations beside it. A station that's outside the main grid keeps its row and its flags, and is listed with its distance from the grid's nearest point. It's left off both maps, and out of their frame and scale, unless every station is outside. **A distant station that's on the grid still sets the map's scale.**

## Choose the density
Unless you give `--density` or `--profile`, the density is chosen from all the stations that aren't flagged `edge` or `gap`.

### Profiles
`--profile NAMES` takes a list of stations in any order, separated by commas, so **a name with a comma in it can't be listed.** If the list starts with a dash, write `--profile=NAMES`. A name that isn't in the survey gives exit code 1, and an empty one 2.

A station that's flagged `edge` or `gap` doesn't help even if it's listed, and the report's first line doesn't count it. If the profile gives no density, the command refuses, and never falls back on the other stations.

The correlation on the second line is the profile's too, even with `--density`, so you can try densities by hand.

### An uncertain density
A chosen density leaves a correlation of 0.000 however poor the data, so its uncertainty is worked out too, from the n stations that help choose it:

    scatter     = sqrt(S / (n - 2)), or 0.01 mGal if that's more
    relief      = sqrt(H)
    uncertainty = scatter / (0.04194 x relief)

S and H are the sums of the squared differences from the mean, for their corrected values and their heights. An uncertainty over 0.1 g/cm³ gets a warning on standard error, and the report and exit code stay the same. On the example, `--profile C6,E6,F6` spans only 1.5 m of height, and its density is `uncertain by 0.84 g/cm3`. Check the heights and readings, or use stations with more relief.

## Add finer terrain with insets
An inset is read and refused like the main grid, and has its own gap mark. Think of each main cell as cut into k by k *squares*, for a whole k from 2 to 200. An inset's cells have to be those squares, and the first inset sets k for all. Each of its sides may be off by a thousandth of a square. It may cover part of a cell and overlap other insets, but has to lie wholly within the main grid.

**Insets may need resampling,** since lidar seldom comes lined up with a regional grid, and the command doesn't resample. In your GIS, give the inset the main grid's projection, a cell size that divides the main one, and sides that are a whole number of those cells from the main grid's. Otherwise it's refused, with a message that says whether its cell size is wrong, it doesn't line up, or it reaches outside.

A square takes its height from the first inset on the command line that has one there, or else from its main cell. If that's a gap too, so is the square. An inset whose mean height is over 10 m above or below the main cells under it gets a warning on standard error, since it may have another datum.

With insets, `edge` goes by the main grid alone, and `gap` by the nearest square that's a gap. A station is *on an inset* if its square's height comes from one. On a line between squares, it's in the one to the east or south. Such a station gets `height` and `coarse` by the nine squares around it, and any other gets them as it would without insets. The tolerance is then for the whole correction, against the sum over every square.

## Limits
Some damage can't be seen, and gives wrong numbers with exit code 0:
- Decimal commas can pass for an unused last column. Under the header `station,gravity,notes`, the row `A1,4101,724` is a reading of 4101 with a note of 724. Use decimal points.
- In a wrapped grid only the total number of heights is checked. So it can hide swapped `ncols` and `nrows`, or a height that's missing in one place and extra in another.
- A last line needs no line end, so a file that's cut inside its last number is read as it stands, such as 4112 for 4112.803.
- A grid in degrees passes for meters if its cells are 0.01 or more. Its stations are flagged `edge`, but with `--density` they get terrain corrections of nearly zero.
- An undeclared gap mark above -9,999 and up to 12,000, such as -999 or 0, is taken for a height.
- An inset whose datum is off by 10 m or less gets no warning, and nor does one that only fills gaps.
- A mistyped reading is only caught if a repeat is more than 1 mGal from it. A mistyped height may get the `height` flag, but still helps to choose the density. Either may also make the density uncertain enough for a warning.
- A station that's entered twice under two names counts twice when the density is chosen.
- A regional trend or a buried body that follows the hills moves the density, and needn't show as uncertainty.
- A grid that's rewritten during a run, and keeps its size and modification time, gives a mix of the old and new heights.

The report can mislead in two ways:
- The map shades the whole rectangle around its stations, even where there's no station nearby. A single diagonal line of stations fills the map out to its corners.
- Off the insets, rounding picks the cell of a station that's on a line between cells. That can change its `height` and `coarse` flags and their amounts.

Some good files are refused:
- A CSV file with an inch mark (`5" nail`) is refused, and so is one with text that isn't UTF-8, such as a degree sign saved as Windows-1252. That's so even if it's in an ignored column. Save the file as UTF-8, and write that cell as `"5"" nail"`.
- A CSV file is refused if it has a two-line note with a comma in it. A cell with both a line end and a comma is how rows look when a stray quote or a ditto mark (`"`) has joined them. Take out one or the other.
- A grid of the deepest ocean trenches is refused, since they reach below -9,999 m.
- A wrapped grid is refused if it happens to have `nrows` or `ncols` lines, such as 100 columns by 10 rows with ten heights to a line, or one column on a single line. Write it with a row on each line.

## Speed
`bench/make.py FOLDER` writes a survey of 50,000 stations on 5,000 x 5,000 cells (200 MB), with and without gaps. On four cores with AVX-512, either takes about 0.1 s and 33 MB, and with only AVX2 about a quarter longer. Rougher ground takes longer, since it needs finer blocks and may need the grid to be read again: with slopes of 70 degrees from cell to cell, such a survey takes about 0.4 s. Among a city's walls on half-meter cells it takes about 3 s, and if one cell in a hundred is a pit at -9,998 m, two and a half minutes.

With insets, all the grids are kept in memory, at 8 bytes for a main cell and 4 for an inset's. For 50,000 stations on 5,000 x 5,000 cells, one inset as large takes about 0.8 s and 250 MB, and 200 of 300 x 300 about 1.3 s and 300 MB. Buildings or tree tops in the insets take much longer: with tree tops on 5,000 x 5,000 quarter-meter cells, 50,000 stations took 18.5 s. The time also grows with the stations times the insets, so 2,000 small ones take about 2 s.

## What's proved, and what's tested
The proofs are of the code that the command runs, for every grid and survey, on runs that don't crash. They cover the rules below, but not every step from your files to the report, so read "Where the proofs stop" too. The claims are beside the code in src/, and src/proofs has the longer reasons.

Away from a station, the program sums many cells at once, as a *block*, and works out a *bound* on the error that this makes. With insets, it shares the ground out among *layers*, and sums them one by one. "How it works" says more.

### Proved
These rules are proved of the terrain's sum, without insets:
- **Each cell that has a height counts exactly once for each station,** alone or inside a block (`terrain.sum`).
- **Each height that's read goes to its own cell,** in whatever order the cores finish. If the file doesn't change meanwhile, its pieces join up and cut no number in two. No sum is kept unless they held `ncols` x `nrows` heights.
- **A station's error bound is checked on every run.** Its sum is only kept if the bounds of all its cells and blocks together fit the tolerance. The 16 nearest cells get the exact formula, and have no bound.

These are proved of it with insets:
- **Each square is in exactly one layer,** at the height of the first inset that has one there, or else of its main cell (`Mosaic.has_square_once`).
- Insets that only repeat the main grid change no square's height.
- Within a layer, each cell that has a height counts exactly once for each station, and the error bound is checked against the layer's portion of the tolerance.

These are proved with or without insets:
- A station is flagged `edge` exactly when it's within the margin of the grid's edge, or outside the grid. One that's within the margin of a gap is flagged `gap`. Both allow a micrometer for rounding.
- **The density is chosen from just the profile's stations that aren't flagged `edge` or `gap`,** once each, and the correlation and the uncertainty are over the same ones. Without `--profile`, the profile is the whole survey.
- Looking up a list of names finds just the stations that are listed, and fails exactly when a name isn't in the survey.
- A station's readings get a mean exactly when there's at least one, and no two are more than 1 mGal apart, allowing a millionth for rounding.
- Each station gets a row in the table of corrected values, which ends in its flags. If its name is plain ASCII, the row starts with that name and has no other flag.

### Where the proofs stop
These steps are only tested, though the rules above depend on them:
- **Reading the files.** That's turning text into numbers, giving each station its own name and readings, and joining the pieces of a grid that's read whole, as all are with insets.
- **Passing on what you asked for.** That's splitting `--profile` into names, using the stations that were found for them, using `--density`, and keeping the insets in the command line's order.
- **Placing things on the grid.** That's finding where a station, an inset or a layer lies among the cells. The sums and the `gap` flag start from those places.
- **Working out a cell's or a block's pull.** It's proved which cells a block stands for, but not that its mean height and shape are theirs. Nor are the formulas proved, or that a gap or a level cell adds nothing. The sum relies on that to avoid counting the 16 nearest cells twice.
- **Bounding the error.** The bound was derived by hand and its constants were found numerically. So it isn't proved that the real error is within it, or within the tolerance.
- **Passing work between the cores,** without insets (src/scan.stet). What a core does is proved, and so is sharing out the work and collecting the results. The prover can't follow values through the lock between the two, so the rules on cells, bounds and gaps suppose that they arrive unchanged. That no part of the grid is missed or added twice is checked on every run.
- **Adding up the layers,** with insets. That's adding each layer's 16 nearest cells to its others, adding each layer once, and keeping the portions within the tolerance.
- **Printing the report.** That's every number in it, the density and the correlation included, and writing it to standard output.

### Also only tested
Tests check each of these, but no proof does:
- The tolerance, against a plain sum by the textbook formula, on hills, cliffs, spikes, noise and gaps, with and without insets. The built program is checked on nine million cells, and with 201 large insets.
- That no terrain correction is negative, and level ground gives none.
- That a station's terrain correction doesn't depend on the other stations, or on how the cores share the work.
- That no other density leaves less correlation with height.
- The formula for the density's uncertainty, and when it gets a warning.
- That a reading outside the profile can't change the density by way of the profile's terrain corrections or flags.
- That good input gets a report, and what each refusal's message says.
- That a grid is refused if its lines don't fit its header, or if it has an undeclared gap mark at or below -9,999.
- That a CSV file with a row swallowed between quotes is refused.
- That a gap mark is found however it's spelled, and that no other number is taken for it.
- That a grid or an inset which changes while it's being read is read again, whole.
- Which insets fit, the warning about their datum, and which stations are on one. That insets which repeat the main grid change no `edge` or `gap` flag.
- The `height` and `coarse` flags, that a station with no gap within the margin isn't flagged `gap`, and that rounding doesn't flag one which is exactly at the margin.
- The map, and that no station outside the grid changes it while any is on the grid.
- The list of stations that need better terrain data, with its distances.

## How it works
The 16 cells nearest to a station get the exact prism formula. The rest are summed 16 at a time with SIMD, as cells or as blocks of 4 x 4, 8 x 8 and so on. Each block comes with a bound on its error, and one whose bound is too large is split, so rough ground gets finer blocks than smooth ground. The bounds are added up for each station, and a station whose total doesn't fit the tolerance is summed again more finely. On ordinary mountains the real error is around a hundredth of the tolerance.

The grid is read in pieces on all cores, and only a strip of it is in memory at a time. One that comes through a pipe is kept whole. src/terrain.stet has the plan, src/scan.stet the reading, and src/series.stet the mathematics.

With insets, the ground is shared out among *layers*, which are summed one after another as grids of their own. One has the main cells where no inset has a height, and the others have the squares of the remaining cells. Each layer gets a portion of the 0.001 mGal. src/mosaic.stet has the layers, and src/layered.stet their sum.

To read the code, start at src/main.stet. It loads the files (loading.stet), gives each station its pull and its flags (assessment.stet), chooses the density (reduction.stet) and prints the report (report.stet). The tests of the whole command are in src/main.tests and src/command, and the scripts in test/ try the built program. `stet prove --thorough` checks the proofs, and `stet test --thorough --scripts` runs all the tests.
