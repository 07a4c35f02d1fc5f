#!/bin/sh
# Runs the built program, $PROGRAM, on the sample file. It starts in an empty folder.
set -eu

python3 -B "$(dirname "$0")/../examples/make_sample.py" sample.nc

"$PROGRAM" measure sample.nc > charts
test "$(grep -c 'the fewest that reach 99%' charts)" = 4
test "$(grep -c 'describes the grid' charts)" = 3

"$PROGRAM" --help | grep -q usage
for command in measure round pack; do
  "$PROGRAM" $command --help | grep -q -e '--max-bits BITS'
done

"$PROGRAM" round sample.nc rounded.nc > round_charts
cmp charts round_charts
test "$(wc -c < rounded.nc)" = "$(wc -c < sample.nc)"

"$PROGRAM" pack sample.nc sample.kb > /dev/null
"$PROGRAM" unpack sample.kb unpacked.nc
cmp rounded.nc unpacked.nc
test "$(wc -c < sample.kb)" -lt "$(($(wc -c < sample.nc) / 6))"

# Pipes and links take another way in and out, which holds the whole file.
cat sample.nc | "$PROGRAM" pack /dev/stdin piped.kb > /dev/null
cmp sample.kb piped.kb
cat sample.kb | "$PROGRAM" unpack /dev/stdin /dev/stdout | cmp rounded.nc -
ln -s target.nc link.nc
"$PROGRAM" round sample.nc link.nc > /dev/null
test -L link.nc
cmp rounded.nc target.nc

# A file that's replaced keeps its mode, and the number of cores makes no difference.
chmod 640 piped.kb
STET_CORES=1 "$PROGRAM" pack sample.nc piped.kb > /dev/null
cmp sample.kb piped.kb
ls -l piped.kb | grep -q '^-rw-r-----'

# If the output is standard output, the charts stay out of it.
"$PROGRAM" pack sample.nc /dev/stdout 2> pack_charts | "$PROGRAM" unpack /dev/stdin unpacked.nc
cmp rounded.nc unpacked.nc
grep -q '^Packed ' pack_charts
"$PROGRAM" round sample.nc /dev/fd/1 > printed.nc 2> round_charts
cmp rounded.nc printed.nc
cmp charts round_charts

# The output may be any pipe, as a shell's >(command) is, or a link to standard output.
mkfifo pipe
timeout 20 cat pipe > piped.kb &
"$PROGRAM" pack sample.nc pipe > /dev/null
wait $!
cmp sample.kb piped.kb
ln -s /dev/stdout printed
"$PROGRAM" pack sample.nc printed 2> /dev/null | cmp sample.kb -
