#!/bin/sh
# Runs each command on a file of 220 MB, which has 44 million cells.
set -eu

python3 -B "$(dirname "$0")/../examples/make_sample.py" large.nc 200

"$PROGRAM" measure large.nc > charts
grep -qF 'Cells: 11,059,200. Missing: 0. Pairs of neighbors along lon: 11,020,800.' charts

# Its four steps come round 50 times, so they need the same widths as they do alone.
python3 -B "$(dirname "$0")/../examples/make_sample.py" small.nc
bounds='--keep pr=0 --max-error 1% --max-error tas=0.05 --max-error psl=1e-3'
for size in small large; do
  "$PROGRAM" pack $size.nc $size.kb $bounds | grep -o -e 'Keeps.*' -e 'Largest.*' > $size.txt
done
cmp small.txt large.txt
test "$(grep -c 'raised from' large.txt)" = 4

"$PROGRAM" pack large.nc large.kb --max-bits 4 > charts
test "$(grep -c 'lowered from' charts)" = 4
"$PROGRAM" pack large.nc chosen.kb --keep tas=4 --keep tos=4 --keep pr=4 --keep psl=4 > /dev/null
cmp large.kb chosen.kb

"$PROGRAM" round large.nc rounded.nc > /dev/null
"$PROGRAM" pack large.nc large.kb > /dev/null
"$PROGRAM" unpack large.kb large.nc
cmp rounded.nc large.nc
rm large.nc large.kb chosen.kb rounded.nc
