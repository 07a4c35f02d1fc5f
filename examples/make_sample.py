#!/usr/bin/env python3
"""Writes a made-up climate model's output as a NetCDF file, to try keepbits on.

usage: make_sample.py OUT.nc [STEPS]

A time step takes 1.1 MB. There are 4 by default, and any more repeat those.
"""
import math
import random
import struct
import sys

LATS = [-90 + 180 * (i + 0.5) / 192 for i in range(192)]
LONS = [360 * i / 288 for i in range(288)]
FILL = 1e20


def weather(lat, lon, step):
    x, y = math.radians(lon), math.radians(lat)
    return math.cos(y) * (math.sin(3 * x + step + 4 * y) + 0.5 * math.sin(7 * x - 2 * step) * math.cos(9 * y))


def air_temperature(lat, lon, step):
    return 245 + 55 * math.cos(math.radians(lat)) + 6 * weather(lat, lon, step) + random.gauss(0, 0.3)


def sea_temperature(lat, lon, step):
    if weather(lat, lon / 2, 0) > 0.3:
        return FILL  # This is land.
    return -1.8 + 30 * math.cos(math.radians(lat)) ** 2 + weather(lat, lon, step) + random.gauss(0, 0.05)


def rain(lat, lon, step):
    return 1e-4 * max(weather(lat, lon, step), 0) * random.lognormvariate(0, 0.2)


def pressure(lat, lon, step):
    return 101325 + 1500 * weather(lat, lon, step) + random.gauss(0, 5)


# Each has its name, its type as a struct code, and its value in a cell.
FIELDS = [("tas", "f", air_temperature), ("tos", "f", sea_temperature), ("pr", "f", rain), ("psl", "d", pressure)]


def name(text):
    return struct.pack(">I", len(text)) + text.encode() + bytes(-len(text) % 4)


def header(steps, size):
    out = b"CDF\x02" + struct.pack(">III", steps, 10, 3)
    for dimension, length in ("time", 0), ("lat", len(LATS)), ("lon", len(LONS)):
        out += name(dimension) + struct.pack(">I", length)

    variables = [("lat", "d", [1], len(LATS)), ("lon", "d", [2], len(LONS)), ("time", "d", [0], 1)]
    variables += [(field, code, [0, 1, 2], len(LATS) * len(LONS)) for field, code, _ in FIELDS]
    out += struct.pack(">IIII", 0, 0, 11, len(variables))
    start = size
    for variable, code, dimensions, cells in variables:
        kind, slab = 5 if code == "f" else 6, cells * struct.calcsize(code)
        out += name(variable) + struct.pack(f">{1 + len(dimensions)}I", len(dimensions), *dimensions)
        out += struct.pack(">II", 12, 1) + name("_FillValue") + struct.pack(f">II{code}", kind, 1, FILL)
        out += struct.pack(">IIQ", kind, slab, start)
        start += slab
    return out


def record(step):
    return b"".join(
        struct.pack(f">{len(LONS)}{code}", *(value(lat, lon, step) for lon in LONS))
        for _, code, value in FIELDS
        for lat in LATS
    )


def write(path, steps):
    random.seed(1)
    records = [record(step) for step in range(min(steps, 4))]
    with open(path, "wb") as file:
        file.write(header(steps, len(header(steps, 0))))
        file.write(struct.pack(f">{len(LATS) + len(LONS)}d", *LATS, *LONS))
        for step in range(steps):
            file.write(struct.pack(">d", step) + records[step % 4])


if __name__ == "__main__":
    if len(sys.argv) not in (2, 3):
        sys.exit(__doc__)
    write(sys.argv[1], int(sys.argv[2]) if len(sys.argv) == 3 else 4)
