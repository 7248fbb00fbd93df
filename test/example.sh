#!/bin/sh
# Runs the example that README.md shows. Its rock has a density of 2.45, which the buried sphere
# disturbs a little, and the sphere lies under C5.
set -eu

example=$(dirname "$0")/../example
"$PROGRAM" "$example/stations.csv" "$example/readings.csv" "$example/terrain.asc" > out

expect_line() {
  grep -qE -- "$1" out || { echo "expected '$1' in:"; cat out; exit 1; }
}

expect_line '^Density: 2.427 g/cm3, chosen from 36 of 38 stations$'
expect_line '^C5 .* 4201.099$'
expect_line '#%@ 4201.099 mGal'
expect_line '^mill +edge +820.0 m'

# With the lidar, E5 no longer needs a finer grid.
expect_line '^E5 .* 0.715 .* coarse$'
"$PROGRAM" "$example/stations.csv" "$example/readings.csv" "$example/terrain.asc" \
  --inset "$example/lidar.asc" > out
expect_line '^Density: 2.435 g/cm3, chosen from 36 of 38 stations$'
expect_line '^Insets give the ground under 1 of 38 stations$'
expect_line '^E5 .* 0.348 +4199.942$'

# A profile that's away from the sphere comes closer to the rock's density.
"$PROGRAM" "$example/stations.csv" "$example/readings.csv" "$example/terrain.asc" \
  --profile A2,B2,C2,D2,E2,F2 > out
expect_line '^Density: 2.453 g/cm3, chosen from 6 of 38 stations$'

# A density that's mostly noise gets a warning, and a good or a given one doesn't.
run_on() {
  "$PROGRAM" "$@" > out 2> err
}

expect_warning() {
  grep -qF -- "$1" err || { echo "expected '$1' in:"; cat err; exit 1; }
}

cp "$example/stations.csv" "$example/readings.csv" "$example/terrain.asc" .
for options in "" "--profile=A2,B2,C2,D2,E2,F2" "--profile=C6,E6,F6 --density=2.45"; do
  run_on stations.csv readings.csv terrain.asc $options
  cmp err /dev/null
done

run_on stations.csv readings.csv terrain.asc --profile C6,E6,F6
expect_line '^Density: 1.797 '
expect_warning 'uncertain by 0.84 g/cm3'

sed '/^F2,/s/473.0$/437.0/' stations.csv > mistyped.csv
run_on mistyped.csv readings.csv terrain.asc --profile A2,B2,C2,D2,E2,F2
expect_line '^Density: 3.012 '
expect_warning 'uncertain by 0.31 g/cm3'

# Five columns of gaps give the same report, however the mark is spelled.
for gap in -999.9 -999.9000244140625; do
  awk -v gap=$gap 'NR == 6 { print "NODATA_value -999.9" } NR > 5 { $1 = $2 = $3 = $4 = $5 = gap } 1' \
    terrain.asc > clipped.asc
  run_on stations.csv readings.csv clipped.asc
  expect_line '^A1 .* 1.620 .* gap$'
  cp out "report$gap"
done
cmp report-999.9 report-999.9000244140625

# A distant base station leaves the map as it was.
run_on stations.csv readings.csv terrain.asc
sed -n '/^Map/,/^$/p' out > map
printf 'base,432820,5632500,500\ncorner,411700,5629600,420\n' >> stations.csv
printf 'base,4100\ncorner,4110\n' >> readings.csv
run_on stations.csv readings.csv terrain.asc
sed -n '/^Map/,/^$/p' out | cmp - map
expect_line '#%@ 4201.099 mGal'
expect_line '^corner +edge +500.0 m outside the grid'
