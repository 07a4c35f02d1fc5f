#!/bin/sh
# Runs the built program, $PROGRAM, on the sample file. It starts in an empty folder.
set -eu

python3 -B "$(dirname "$0")/../examples/make_sample.py" sample.nc

"$PROGRAM" measure sample.nc > charts
test "$(grep -c 'the fewest that reach 99%' charts)" = 4
test "$(grep -c 'describes the grid' charts)" = 3

"$PROGRAM" --help | grep -q usage

"$PROGRAM" round sample.nc rounded.nc > round_charts
cmp charts round_charts
test "$(wc -c < rounded.nc)" = "$(wc -c < sample.nc)"

"$PROGRAM" pack sample.nc sample.kb > /dev/null
"$PROGRAM" unpack sample.kb unpacked.nc
cmp rounded.nc unpacked.nc
test "$(wc -c < sample.kb)" -lt "$(($(wc -c < sample.nc) / 6))"
