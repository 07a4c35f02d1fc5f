#!/bin/sh
# Runs each command on a file of 220 MB, which has 44 million cells.
set -eu

python3 -B "$(dirname "$0")/../examples/make_sample.py" large.nc 200

"$PROGRAM" measure large.nc > charts
grep -qF 'Cells: 11,059,200. Missing: 0. Pairs of neighbors along lon: 11,020,800.' charts

"$PROGRAM" round large.nc rounded.nc > /dev/null
"$PROGRAM" pack large.nc large.kb > /dev/null
"$PROGRAM" unpack large.kb large.nc
cmp rounded.nc large.nc
rm large.nc large.kb rounded.nc
