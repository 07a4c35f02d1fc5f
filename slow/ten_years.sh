#!/bin/sh
# Times each command of $PROGRAM on ten years of daily output, and checks that they agree. Run it in
# an empty folder with 13 GB free. It needs GNU time.
set -eu

timed() {
  sync
  env time -f "$1: %e s, %M KB" "$PROGRAM" "$@" > "$1.txt"
}

python3 -B "$(dirname "$0")/../examples/make_sample.py" big.nc 3650

timed measure big.nc
grep -qF 'Cells: 201,830,400. Missing: 0. Pairs of neighbors along lon: 201,129,600.' measure.txt
timed round big.nc rounded.nc
cmp measure.txt round.txt
timed pack big.nc big.kb
timed unpack big.kb unpacked.nc
cmp rounded.nc unpacked.nc

echo 'With a ceiling, and then with the same width from --keep:'
rm big.kb rounded.nc unpacked.nc
timed measure big.nc --max-bits 10
test "$(grep -c 'lowered from' measure.txt)" = 1
timed round big.nc rounded.nc --max-bits 10
cmp measure.txt round.txt
timed pack big.nc big.kb --max-bits 10
timed pack big.nc chosen.kb --keep pr=10
cmp big.kb chosen.kb
rm chosen.kb
timed unpack big.kb unpacked.nc
cmp rounded.nc unpacked.nc

echo 'With a bound on every variable:'
rm big.kb rounded.nc unpacked.nc
bounds='--keep pr=0 --max-error 0.01%'
timed measure big.nc $bounds
test "$(grep -c 'raised from' measure.txt)" = 4
timed round big.nc rounded.nc $bounds
cmp measure.txt round.txt
timed pack big.nc big.kb $bounds
timed unpack big.kb unpacked.nc
cmp rounded.nc unpacked.nc
rm big.nc big.kb rounded.nc unpacked.nc measure.txt round.txt pack.txt unpack.txt
