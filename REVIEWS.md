# Reviews

## 2027-01-09, at 697cba3
**No bug found.** This review looked where the one below didn't.

### What I tried, in the built program
- About 35,000 random surveys with `--density` against my own model of the report: the table's numbers, the flags and their amounts, the count on insets, the datum warning, and the map's marks, legend and shades at the stations. All agreed, apart from case 5 below. So did shorter runs of the release build, and of the program without AVX-512.
- About 4,200 grids with their heights spelled and spaced in many ways, and 15 gap marks. Each gave the report of one plain spelling. Another 1,800 had one bad word, and each was refused at the right line.
- About 47,000 pairs of CSV files with stray blanks, line ends and commas. Adding a row of empty quotes, which sends them to the other reader, changed no report or exit code. Names with wide, invisible or control characters kept the table in line.
- Large inputs, with 12 stations of each against my own plain sum: a 5 GB grid, 2,000,000 by 10 cells both ways round, 3,000,000 stations, and 25 million cells of forest, towers, sea cliffs or scattered gaps. The worst error was a thirtieth of the tolerance. Margins up to 167 km stayed quick, and 2 GB of zero bytes was refused in 5 s.
- Signals, a pause, 1 to 256 cores, a slow or nonblocking pipe, and a full or closed output. A run gave the same report, or else ended with the signal or exit code 3.

### For the owner to decide
None of these breaks a stated rule. The most likely to hurt come first. All exit with 0 and print no warning. They're on the example, whose density is 2.427, unless that's said.

1. **One distant station shrinks the map to nothing.** Add a base station at 432820 E, 5632500 N, 20 km away. It's flagged `edge` and shades nothing, but it sets the scale, so the survey becomes 3 by 2 characters. The sphere's high of 4201.099 mGal is averaged down to 4200.700. Should the map be framed on the stations that shade it?
2. **A declared gap mark that's spelled as a 32-bit float is summed as a pit.** With `NODATA_value -999.9`, and -999.9000244140625 in the five western columns, the density is 2.723. A1's terrain correction is 5.0 and not 1.6 mGal, and no station gets a new flag. NOTES.md says that a mark has to match exactly. But the program keeps heights as 32-bit floats, where those two are the same number. Should that count as the mark, or be refused?
3. **Decimal commas can pass for an extra column.** With the header `station,gravity,notes` and rows like `A1,4101,724`, every reading loses its decimals, and the density is 2.393. It's valid CSV, and README.md doesn't name it. Should it?
4. **A copy of a station gets around the rule of three.** `--profile A2,B5` is refused. With A2's rows repeated as A2b, `--profile A2,A2b,B5` gives 2.034, "from 3 of 39", and a correlation that's "undefined". NOTES.md asks for three stations "with different heights", and two heights are enough today. Should it take three?
5. **Rounding picks the cell of a station that's on a line, unless it's on an inset.** Take 10 by 10 cells of 0.2 m from 0 E, 0 N, with the four western columns at 100 m and the rest at 103 m. A station at 0.6 E, 1.1 N and 103 m is put in the cell to its west, and flagged `height`. In the cell to its east it wouldn't be. This only moves the `height` and `coarse` flags and their amounts. Should "east or south" hold off the insets too?
6. **The map shades ground where there's no station.** The diagonal line A1, B2, C3, D4, E5, F6 fills the whole square, out to corners that are 1 km from any station. Should those be blank?
7. **Tall trees or towers take longer than README.md's "up to about 3 s".** With 50,000 stations on one inset of 5,000 by 5,000 cells, and 60% of its cells raised by up to 35 m, half-meter cells took 7 s and quarter-meter cells 20 s. Towers of up to 250 m on 1 m cells took 13 s. That's far more stations than so small an area would have.
8. **The distance outside a corner of the grid is too short.** A station that's 300 m west and 400 m south of the corner is "400.0 m outside the grid", and not 500.

These are refused with a message, even when the odd text is in a column that's ignored: an inch mark (`5" nail`), and a degree sign in a file that's saved as Windows-1252.

## 2027-01-09, at ee2fd21
**No bug found.**

### What I tried, in the built program
- About 13,800 random surveys against my own plain sum: cells from 0.01 m to 100 km, cliffs, spikes, noise, gaps, up to five overlapping insets, and stations on lines and far outside. The worst error was a fifth of the tolerance. Every flag agreed, and so did the density from a random profile, or its refusal.
- Profiles with odd, repeated, empty, unknown and flagged names, alone and with `--density` and insets. Byte order marks, line ends, quotes, `nan` marks, and files that were doubled, cut short, piped or linked.
- A 200 MB grid that was replaced, cut or rewritten during a run. It gave the old grid's report or a refusal, apart from case 6 below.
- The ends of the allowed heights and coordinates. For 50,000 stations, a profile of 18,000 took 0.1 s, 400 tiles of city lidar about 2.5 s, and 20,000 small insets 15 s.

### For the owner to decide
None of these breaks a stated rule, but each could hurt a user. The most likely come first. They're on the example, whose density is 2.427, or 2.453 with `--profile A2,B2,C2,D2,E2,F2`. All exit with 0, and none prints a warning unless that's said.

1. **One typing mistake moves a profile's density a long way.** With F2's height as 437.0 for 473.0, that profile gives 3.012. F2 is flagged `height`, 28.1 m below the ground, but still helps. With F2's reading 1 mGal too high, it gives 2.335, and nothing is flagged. Should a station that's so far from the ground help?
2. **A nearly level profile gives a density that's mostly noise.** `--profile C6,E6,F6` spans 1.5 m of height, and gives 1.797 with a correlation of 0.000, just like a good fit. README.md doesn't name this. Should the report give the density's uncertainty, or warn?
3. **A second `--profile` drops the first,** though a second `--inset` adds to the first. The profile above and then `--profile A1,B1,C1` gives 2.459, "from 3 of 38". Only NOTES.md says so. Should the lists be joined, or refused?
4. **Ditto marks in a notes column swallow rows.** Two cells that are just `"` make one quoted cell of all that's between them, as CSV has it. With one file for both stations and readings, and `"` as the note of A2 to A5, the report has 36 stations and lacks A3 and A5. In a readings file, a repeat that was 8 mGal off was swallowed, so the file wasn't refused. README.md doesn't name this. Should a cell with a line end in it get a warning?
5. **A file that's cut inside its last number is read as it stands.** With F6 last and 4112 for 4112.803, F6 is 0.7 mGal low and unflagged, and the density is 2.447. Should a missing last line end get a warning?
6. **A grid that's rewritten in place can give a mixed report.** I wrote new heights through a memory map during a run, and the report was neither the old grid's nor the new one's.
7. **An undeclared gap mark of 0 or -999 is summed as a pit.** With 4 x 4 cells of 0 at C4, its terrain correction is 8.4 mGal and the density 2.385. C4 is flagged `height` and `coarse`, but not `gap`. Scattered pits are slow too: with one cell in a hundred at -9,998 m, the benchmark took 70 s and not 0.1 s.
8. **An inset that's 8 m too high is accepted.** E5's terrain correction is 1.045 and not 0.348 mGal. E5 is flagged `height` and `coarse`.
9. **A grid in degrees gives almost no correction with `--density`.** A1 gets 0.047 mGal and not about 1.65. Every station is flagged `edge`.
10. **A wrapped grid hides swapped `ncols` and `nrows`.** On the example's first 80 rows, C3's correction is 27.6 and not 0.58 mGal. Here there were flags, and a warning about the density of 11.006.

The other limits that README.md names are refusals with a message, and I saw each: a trench below -9,999 m, a wrapped grid that has `nrows` lines, and a profile's name with a comma in it.

### What's called proved
In a copy, I made five slips at once, and `stet prove` still passed:
- The command used only the first three names of `--profile`.
- It ignored `--density` in a run without insets.
- It took the insets in reverse order.
- It counted each layer's 16 nearest cells twice.
- The report printed a density that was 1 too high.

The committed code has none of them. But README.md could be read as ruling them out, so I'm correcting it to say that these steps are only tested.
