#!/usr/bin/env python3
"""Flips each bit in the header of a 4 GB sample, and checks that the built program soon answers."""
import os
import subprocess
import sys

sys.dont_write_bytecode = True
from helpers import make_sample

RECORDS = 3650
HEADER = make_sample.header(RECORDS, len(make_sample.header(RECORDS, 0)))


def run_flipped(at, mask, *arguments):
    header = bytearray(HEADER)
    header[at] ^= mask
    with open("in.nc", "r+b") as file:
        file.write(header)
    return subprocess.run([os.environ["PROGRAM"], *arguments], capture_output=True, timeout=10)


# All the records but the first are a hole, which takes no room on the disk.
make_sample.write("in.nc", 1)
os.truncate("in.nc", os.path.getsize("in.nc") + (RECORDS - 1) * (8 + len(make_sample.record(0))))

for at in 12, 13, 16, 64:
    for arguments in ["measure", "in.nc"], ["round", "in.nc", "out"], ["pack", "in.nc", "out"]:
        refused = run_flipped(at, 0x80, *arguments)
        assert (refused.returncode, refused.stdout, os.listdir()) == (1, b"", ["in.nc"]), (at, refused)

# If a header is accepted, the wrong dimension saves measuring the whole file.
assert run_flipped(0, 0, "measure", "in.nc", "--along", "nowhere").returncode == 2
for at in range(len(HEADER)):
    for bit in range(8):
        ended = run_flipped(at, 1 << bit, "measure", "in.nc", "--along", "nowhere")
        expected = {1: b"keepbits: can't use the input", 2: b"keepbits: --along"}
        assert ended.stderr.startswith(expected[ended.returncode]), (at, bit, ended)

os.remove("in.nc")
