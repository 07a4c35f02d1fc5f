#!/usr/bin/env python3
"""Has the built program guess a width wrongly, and checks that its files still match its chart."""
import filecmp
import itertools
import re
import struct
import sys

sys.dont_write_bytecode = True
from helpers import netcdf, run

CHUNK_CELLS = 32 * 1024


def write_field(path, chunks, varied_chunk):
    """Writes a field that's constant, apart from a slope in the middle of one chunk."""
    data = bytearray(struct.pack(">f", 1.1) * chunks * CHUNK_CELLS)
    slope = struct.pack(">30000f", *(1.1 + i / 40000 for i in range(30000)))
    start = 4 * (varied_chunk * CHUNK_CELLS + 1000)
    data[start : start + len(slope)] = slope
    with open(path, "wb") as file:
        file.write(netcdf("f", data))


# The sample has only one of the first two chunks. If it misses the slope, it guesses all 23 bits.
for chunk, bound, ceiling in itertools.product([0, 1], [[], ["--max-error", "v=0.001"]], [[], ["--max-bits", "2"]]):
    write_field("in.nc", 64, chunk)
    options = ["--share", "50%", *bound, *ceiling]
    chart = run("measure", "in.nc", *options)
    assert ("raised from" in chart) == bool(bound), chart
    assert ("Keeps 2 of 23 fraction bits, lowered from" in chart) == bool(ceiling and not bound), chart
    kept = int(re.search(r"Keeps (\d+) of", chart)[1])
    assert kept < 23, chart
    run("round", "in.nc", "expected.nc", "--keep", f"v={kept}")

    assert run("round", "in.nc", "rounded.nc", *options) == chart
    assert run("pack", "in.nc", "packed", *options).startswith(chart)
    run("unpack", "packed", "unpacked.nc")
    assert filecmp.cmp("expected.nc", "rounded.nc", shallow=False)
    assert filecmp.cmp("expected.nc", "unpacked.nc", shallow=False)

# In twice the cells, the slope is too little evidence. A sample that has it still guesses a cut.
for chunk in range(4):
    write_field("in.nc", 128, chunk)
    assert run("round", "in.nc", "rounded.nc", "--max-bits", "2").endswith("no bit holds enough information.\n")
    run("pack", "in.nc", "packed", "--max-bits", "2")
    run("unpack", "packed", "unpacked.nc")
    assert filecmp.cmp("in.nc", "rounded.nc", shallow=False)
    assert filecmp.cmp("in.nc", "unpacked.nc", shallow=False)
