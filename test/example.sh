#!/bin/sh
# Runs the example that README.md shows. Its rock has a density of 2.45, which the buried sphere
# disturbs a little, and the sphere lies under C5.
set -eu
. "$(dirname "$0")/expect.sh"

example=$(dirname "$0")/../example

run_example() {
  expect_exit 0 "$PROGRAM" "$example/stations.csv" "$example/readings.csv" "$example/terrain.asc" "$@"
}

run_example
cmp err /dev/null
expect_text out '^Density: 2.427 g/cm3, chosen from 36 of 38 stations$'
expect_text out '^A1 +469.50 +4101.724 +144.888 +-47.782 +1.640 +4200.470$'
expect_text out '^C5 .* 4201.099$'
expect_text out '#%@ 4201.099 mGal'
expect_text out '^mill +edge +820.0 m'
expect_text out '^E5 .* 0.715 .* coarse$'

# With the lidar, E5 no longer needs a finer grid.
run_example --inset "$example/lidar.asc"
expect_text out '^Density: 2.435 g/cm3, chosen from 36 of 38 stations$'
expect_text out '^Insets give the ground under 1 of 38 stations$'
expect_text out '^E5 .* 0.348 +4199.942$'

# The readings came from the main grid, so that leaves it falsely below its neighbors.
expect_text out '^E4 .* 4200.330$'
expect_text out '^E6 .* 4200.309$'

# A profile that's away from the sphere comes closer to the rock's density.
run_example --profile A2,B2,C2,D2,E2,F2
cmp err /dev/null
expect_text out '^Density: 2.453 g/cm3, chosen from 6 of 38 stations$'

# A nearly level profile's density is mostly noise, and gets a warning. A given one doesn't.
run_example --profile C6,E6,F6
expect_text out '^Density: 1.797 '
expect_text err 'uncertain by 0\.84 g/cm3'
run_example --profile=C6,E6,F6 --density=2.45
cmp err /dev/null
