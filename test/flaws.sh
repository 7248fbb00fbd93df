#!/bin/sh
# Gives the built program copies of the example that have the flaws of real surveys.
set -eu
. "$(dirname "$0")/expect.sh"

example=$(dirname "$0")/../example
cp "$example/stations.csv" "$example/readings.csv" "$example/terrain.asc" .

# A mistyped height makes the density uncertain.
sed '/^F2,/s/473.0$/437.0/' stations.csv > mistyped.csv
expect_exit 0 "$PROGRAM" mistyped.csv readings.csv terrain.asc --profile A2,B2,C2,D2,E2,F2
expect_text out '^Density: 3.012 '
expect_text err 'uncertain by 0\.31 g/cm3'

# Five columns of gaps give the same report, however the mark is spelled.
for gap in -999.9 -999.9000244140625; do
  awk -v gap=$gap 'NR == 6 { print "NODATA_value -999.9" } NR > 5 { $1 = $2 = $3 = $4 = $5 = gap } 1' \
    terrain.asc > clipped.asc
  expect_exit 0 "$PROGRAM" stations.csv readings.csv clipped.asc
  expect_text out '^A1 .* 1.620 .* gap$'
  cp out "report$gap"
done
cmp report-999.9 report-999.9000244140625

# A distant base station leaves the map as it was.
expect_exit 0 "$PROGRAM" stations.csv readings.csv terrain.asc
sed -n '/^Map/,/^$/p' out > map
printf 'base,432820,5632500,500\ncorner,411700,5629600,420\n' >> stations.csv
printf 'base,4100\ncorner,4110\n' >> readings.csv
expect_exit 0 "$PROGRAM" stations.csv readings.csv terrain.asc
sed -n '/^Map/,/^$/p' out | cmp - map
expect_text out '#%@ 4201.099 mGal'
expect_text out '^corner +edge +500.0 m outside the grid'
