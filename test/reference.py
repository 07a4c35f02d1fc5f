#!/usr/bin/env python3
"""Compares the built program's cuts and rounded values with a plain version of the spec."""
import math
import re
import statistics
import struct
import sys
from collections import Counter

sys.dont_write_bytecode = True
from helpers import make_sample, run

WIDTH = len(make_sample.LONS)
CELLS = WIDTH * len(make_sample.LATS)


def read_fields(path):
    """Returns the bytes before the fields of a sample with one step, and each field's values."""
    with open(path, "rb") as file:
        data = file.read()
    fields, end = {}, len(data)
    for name, code, _ in reversed(make_sample.FIELDS):
        end -= CELLS * struct.calcsize(code)
        fields[name] = struct.unpack_from(f">{CELLS}{code}", data, end)
    return data[:end], fields


def entropy(items):
    return -sum(n / len(items) * math.log2(n / len(items)) for n in Counter(items).values())


def information(values, code, pairs):
    size = 8 * struct.calcsize(code)
    digits = [format(int.from_bytes(struct.pack(">" + code, value), "big"), f"0{size}b") for value in values]
    z = statistics.NormalDist().inv_cdf(1 - 0.01 / size / 2)
    chance = z * z / (2 * len(pairs) * math.log(2))
    found = []
    for first, second in zip(zip(*(digits[i] for i, _ in pairs)), zip(*(digits[j] for _, j in pairs))):
        mutual = entropy(first) + entropy(second) - entropy(list(zip(first, second)))
        found.append(max(mutual - chance, 0))
    return found


def rounded(value, kept):
    fraction, exponent = math.frexp(value)
    return math.ldexp(round(math.ldexp(fraction, kept + 1)), exponent - kept - 1)


def check(along, share, pairs, ceiling=None):
    options = ["--along", along, "--share", str(share)]
    if ceiling is not None:
        options += ["--max-bits", str(ceiling)]
    charts = run("round", "in.nc", "out.nc", *options)
    cuts = [(int(kept), why) for kept, why in re.findall(r"Keeps (\d+) of \d+ fraction bits, (.*)", charts)]
    assert len(cuts) == len(make_sample.FIELDS), charts

    (start, before), (new_start, after) = read_fields("in.nc"), read_fields("out.nc")
    assert new_start == start
    for (name, code, _), (kept, why) in zip(make_sample.FIELDS, cuts):
        values = before[name]
        (fill,) = struct.unpack(code, struct.pack(code, make_sample.FILL))
        counted = [(i, j) for i, j in pairs if fill not in (values[i], values[j])]
        bits = information(values, code, counted)
        assert len(counted) >= 100 and max(bits) >= 0.05, (name, "has too little evidence to be cut")
        leading = 9 if code == "f" else 12
        fewest = next(n for n in range(53) if sum(bits[: leading + n]) >= share * sum(bits))
        if ceiling is not None and fewest > ceiling:
            assert (kept, why) == (ceiling, f"lowered from {fewest} by --max-bits."), (name, kept, why)
        else:
            assert kept == fewest and why.startswith("the fewest"), (name, along, kept, fewest)
        assert list(after[name]) == [v if v == fill else rounded(v, kept) for v in values], (name, along)


make_sample.write("in.nc", 1)
check("lon", 0.99, [(i, i + 1) for i in range(CELLS) if (i + 1) % WIDTH])
check("lon", 0.99, [(i, i + 1) for i in range(CELLS) if (i + 1) % WIDTH], ceiling=7)
check("lat", 0.999, [(i, i + WIDTH) for i in range(CELLS - WIDTH)])
