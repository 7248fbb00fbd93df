#!/bin/sh
# Runs the example that README.md shows. Its rock has a density of 2.45, which the buried sphere
# disturbs a little, and the sphere lies under C5.
set -eu

example=$(dirname "$0")/../example
"$PROGRAM" "$example/stations.csv" "$example/readings.csv" "$example/terrain.asc" > out

expect_line() {
  grep -qE -- "$1" out || { echo "expected '$1' in:"; cat out; exit 1; }
}

expect_line '^Density: 2.427 g/cm3, chosen from 36 of 38 stations$'
expect_line '^C5 .* 4201.099$'
expect_line '#%@ 4201.099 mGal'
expect_line '^mill +edge +820.0 m'

# With the lidar, E5 no longer needs a finer grid.
expect_line '^E5 .* 0.715 .* coarse$'
"$PROGRAM" "$example/stations.csv" "$example/readings.csv" "$example/terrain.asc" \
  --inset "$example/lidar.asc" > out
expect_line '^Density: 2.435 g/cm3, chosen from 36 of 38 stations$'
expect_line '^Insets give the ground under 1 of 38 stations$'
expect_line '^E5 .* 0.348 +4199.942$'

# A profile that's away from the sphere comes closer to the rock's density.
"$PROGRAM" "$example/stations.csv" "$example/readings.csv" "$example/terrain.asc" \
  --profile A2,B2,C2,D2,E2,F2 > out
expect_line '^Density: 2.453 g/cm3, chosen from 6 of 38 stations$'
