#!/usr/bin/env python3
"""Compares the built program's bounded widths, values and errors with exact fractions."""
import decimal
import math
import random
import struct
import sys
from fractions import Fraction

sys.dont_write_bytecode = True
from helpers import netcdf, run

# For each struct code: its fraction bits, and its lowest and highest exponents.
FORMATS = {"f": (23, -126, 127), "d": (52, -1022, 1023)}


def file_of(code, values, fill):
    return netcdf(code, struct.pack(f">{len(values)}{code}", *values), fill)


def written(value, code, kept, fill):
    if value in (0, fill) or not math.isfinite(value):
        return value
    _, lowest, highest = FORMATS[code]
    exponent = max(math.frexp(value)[1] - 1, lowest)
    step = Fraction(2) ** (exponent - kept)

    # With no fraction bits, a tie goes to the even stored exponent.
    shift = 1 if kept == 0 and (exponent - lowest) % 2 else 0
    near = (round(abs(Fraction(value)) / step - shift) + shift) * step
    if near >= 2 ** (highest + 1) or math.copysign(near, value) == fill:
        return value
    return math.copysign(near, value)


def errors(value, near):
    if not math.isfinite(value) or near == value:
        return 0, 0
    error = abs(Fraction(near) - Fraction(value))
    return error, error / abs(Fraction(value))


def percent(millionths):
    return f"{millionths // 10_000}.{millionths % 10_000:04}%"


def rounded_up(error):
    if error == 0:
        return "0.00e+00"
    up = decimal.Context(prec=3, rounding=decimal.ROUND_CEILING).divide(error.numerator, error.denominator)
    return f"{up.scaleb(-up.adjusted()):.2f}e{up.adjusted():+03}"


def check(code, values, fill, start, distance, millionths):
    bits = FORMATS[code][0]
    for kept in range(start, bits + 1):
        near = {value: written(value, code, kept, fill) for value in set(values)}
        largest, relative = map(max, zip(*(errors(*pair) for pair in near.items())))
        if largest <= distance and relative <= Fraction(millionths, 10**6):
            break

    why = "as --keep asks" if kept == start else f"raised from {start} to stay within --max-error"
    moved = sum(math.isfinite(value) and near[value] != value for value in values)
    ending = f"  Keeps {kept} of {bits} fraction bits, {why}.\n  Cells moved: {moved:,}. "
    ending += f"Largest error: {rounded_up(largest)}. Largest relative error: {percent(math.ceil(relative * 10**6))}.\n"

    with open("in.nc", "wb") as file:
        file.write(file_of(code, values, fill))
    options = ["--keep", f"v={start}", "--max-error", f"v={distance!r}", "--max-error", percent(millionths)]
    chart = run("measure", "in.nc", *options)
    assert chart.endswith(ending), (options, chart, ending)
    assert run("round", "in.nc", "rounded.nc", *options) == chart
    assert run("pack", "in.nc", "packed", *options).startswith(chart)
    run("unpack", "packed", "unpacked.nc")
    expected = file_of(code, [near[value] or math.copysign(0, value) for value in values], fill)
    for path in "rounded.nc", "unpacked.nc":
        with open(path, "rb") as file:
            assert file.read() == expected, (options, path)


def check_random_cells():
    code = random.choice("fd")
    bits, lowest, highest = FORMATS[code]
    exponent = random.choice([lowest - random.randrange(-3, bits), random.randrange(-40, 40), highest - 1])
    digits = random.choice([3, 8, bits + 1])
    values = [math.ldexp(random.randrange(1 - 2**digits, 2**digits), exponent - digits + random.randrange(3)) for _ in range(5)]
    values = list(struct.unpack(f"5{code}", struct.pack(f"5{code}", *values)))

    # The marker is a value that a cell rounds to, and each bound is at an error or just under it.
    fill = written(values[0], code, random.randrange(4), None)
    error, relative = errors(values[1], written(values[1], code, random.randrange(digits), None))
    distance = random.choice([float(error), math.nextafter(error, 0), sys.float_info.max])
    millionths = random.choice([math.ceil(relative * 10**6), math.floor(relative * 10**6), 10**6])
    cells = random.choices(values + [fill, 0.0, -0.0, math.inf, math.nan], k=random.randrange(1, 300))
    check(code, cells, fill, random.randrange(4), distance, millionths)


random.seed(1)
for _ in range(int(sys.argv[1]) if len(sys.argv) > 1 else 300):
    check_random_cells()

# Two cells decide among millions, and the sample can't have both of the chunks that they're in.
for first, second in (5, 40_000), (2_199_999, 1_000_000):
    field = [32.0] * 2_200_000
    field[first], field[second] = 45.0, 36.0
    check("f", field, 48.0, 2, 0.5, 10**6)
