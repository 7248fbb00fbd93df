# Notes

## Open questions
None.

## Rules that must always hold
1. Every piece of ground counts exactly once for each station, alone or inside a coarser block. With insets, a square has the height of the first inset that has one there, or else its main cell's.
2. A station's whole terrain correction differs from the plain sum over every cell, or with insets every square, by at most 0.1%, plus 0.001 mGal for each g/cm³ of density.
3. Hills and valleys both add to a reading: a terrain correction is never negative, and level ground gives none.
4. A station that's too close to the grid's edge is flagged, and never helps to choose the density, even if `--profile` lists it. The reading of a station outside the profile never changes the density either.
5. No other density leaves the corrected readings less correlated with height than the chosen one, over the stations that help to choose it.
6. Input that's damaged or doesn't fit together is refused with a message, and never turned into numbers. That includes:
   - a grid or an inset with exactly `nrows` or `ncols` lines of heights, unless each of them holds `ncols` heights
   - a grid or an inset with a height at or below -9,999 m that isn't its gap mark
   - an inset, unless its cells are the main grid's cut k by k, for the first inset's k from 2 to 200, its sides are within a thousandth of a square of the lines between squares, and it's wholly within the main grid
   - a station whose readings are more than 1 mGal apart
   - a CSV file with a row swallowed between quotes, which is any with a cell that holds both a line end and a comma, even in the header or an ignored column.
7. A grid or an inset gives the same report however its gap mark is spelled. A number is a gap if it equals that file's mark, or if both round to the same finite 32-bit float.
8. Insets that only repeat the main grid's heights change no plain sum, and no `edge` or `gap` flag.
9. While any station is on the main grid, adding one outside it never changes the map.

## Other rules
### Stations and readings
- Every station needs a reading, and every reading a station. Names are compared exactly, apart from spaces around them, both in the files and in `--profile`.
- Stations are within 12,000 m of sea level, coordinates within 100,000 km, and readings within 2,000,000 mGal.
- The millionth of a mGal that's allowed for rounding between a station's readings is exact for readings of up to nine decimals. The refusal names the station and its highest and lowest readings, to three decimals.
- CSV columns may come in any order and any case. Other columns and empty rows are ignored. A column that's used can't be repeated, and each row that isn't empty needs as many cells as the header.
- A line end in a CSV cell is an LF or a CR LF, and not a CR alone. A row with a line end and a comma in one cell is refused for that, before its cells are counted or read. If its quotes aren't valid CSV, the message is about those instead.

### Grids and insets
- A grid's heights are at most 12,000 m, and its cells are from 0.01 m to 100 km wide. A grid that's all gaps is refused.
- A grid's line counts as a line of heights if it has a height or a gap mark, even after the header's last value. A refusal names the first line that isn't a row. Lines end at LF or CR LF, and are numbered from the file's first, blank ones included. A CR alone is only a blank.
- The implied gap mark of -9999 may be respelled too, so -9998.9999 is a gap in a grid with no `NODATA_value`. A number is rounded to 32 bits straight from its decimals, with a tie going to the even float.
- An inset is refused for the first of these that's wrong: its own file, its cell size, how it lines up, and whether it's inside. If a side is off, the cell size gets the blame when it alone adds up to over a thousandth of a square along the inset.
- An inset's side may be a tenth of a micrometer more than a thousandth of a square off, for rounding. A station that's so close to a line between squares is on that line. One on the main grid's east or south edge is on no inset.
- The warning about an inset's datum gives a mean that's negative if the inset is below the main grid. It allows half a millimeter for rounding, so a mean of exactly 10 m gets none. It's printed once every inset is accepted, even if no density can then be chosen.

### The density
- Choosing a density takes three stations that aren't flagged `edge` or `gap`, aren't all at one height, and are in the profile if there is one. The correlation is "undefined" if there are no such three.
- If no density fits, the command refuses, and asks for `--density`. It never falls back on a standard value.
- A density has to be above 0 and at most 25 g/cm³. A chosen one outside 1.6 to 3.2 is used, with a warning on standard error.
- The warning about an uncertain density comes after the report, and after any about unusual rock. A run that's refused, or whose output is lost, gets neither.
- A name that's repeated in a profile counts once. If `--profile` itself is repeated, the last one counts, as with `--density`.
- A profile's name is empty if it's only spaces, so `--profile ""` and a comma at either end give exit code 2, before any file is read.
- A profile's name that isn't in the survey is refused even with `--density`. That's checked after the CSV files and before the grids, and the message has the first such name, in full.

### The report
- A station that's exactly at the margin isn't flagged, nor is one that's exactly 2 m above or below the cells around it. To allow for rounding, distances are compared to a micrometer, and heights to a millimeter.
- The counts of stations at the top of the report have thousands commas.
- The map's shades run from the lowest value on it to the highest, or over 0.001 mGal if those are closer. Stations flagged `edge` or `gap` don't shade it, but are marked if they're on the grid. One that's on the grid's edge, or within a micrometer of it, counts as on the grid.
