#!/bin/sh
# Tests the output and exit codes of the built program, $PROGRAM. It runs in an empty folder.
set -eu
. "$(dirname "$0")/expect.sh"

# On level ground, only the free-air and slab corrections are left.
printf 'ncols 2\nnrows 1\nxllcorner 0\nyllcorner 0\ncellsize 50\n100 100\n' > grid.asc
printf 'station,easting,northing,height\nA,40,20,100\n' > stations.csv
printf 'station,gravity\nA,10\n' > readings.csv

expect_exit 0 "$PROGRAM" stations.csv readings.csv grid.asc --density 2
expect_text out '^A +100.00 +10.000 +30.860 +-8.387 +0.000 +32.473 +edge$'

# A grid may come through a pipe.
mv out from_file
mkfifo pipe.asc
cat grid.asc > pipe.asc &
expect_exit 0 "$PROGRAM" stations.csv readings.csv pipe.asc --density 2
wait
cmp out from_file

# So may an inset.
printf 'ncols 1\nnrows 1\nxllcorner 25\nyllcorner 0\ncellsize 25\n100\n' > pipe.asc &
expect_exit 0 "$PROGRAM" stations.csv readings.csv grid.asc --inset pipe.asc --density 2
wait
expect_text out '^Insets give the ground under 1 of 1 station$'

expect_exit 1 "$PROGRAM" stations.csv readings.csv grid.asc
expect_text err "can't choose a density"

if [ -w /dev/full ]; then
  expect_exit 3 sh -c '"$PROGRAM" stations.csv readings.csv grid.asc --density 2 > /dev/full'
  expect_text err 'the output is incomplete'
fi

expect_exit 2 "$PROGRAM" stations.csv readings.csv missing.asc
expect_text err 'no such file or folder'

expect_exit 0 "$PROGRAM" --help
expect_text out usage
