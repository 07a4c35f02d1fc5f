"""What the scripts in this folder share."""
import os
import struct
import subprocess
import sys

sys.path.insert(0, os.path.join(os.path.dirname(__file__), "..", "examples"))
import make_sample


def run(*arguments):
    """Runs the built program, which has to succeed, and returns what it printed."""
    command = [os.environ["PROGRAM"], *arguments]
    return subprocess.run(command, check=True, capture_output=True, encoding="utf-8").stdout


def netcdf(code, data, fill=None):
    """Returns a file with one variable, v, whose cells are in `data` and have this struct code."""
    kind, cells = 5 if code == "f" else 6, len(data) // struct.calcsize(code)
    header = b"CDF\x01" + struct.pack(">III", 0, 10, 1) + make_sample.name("x") + struct.pack(">5I", cells, 0, 0, 11, 1)
    header += make_sample.name("v") + struct.pack(">II", 1, 0)
    if fill is None:
        header += struct.pack(">II", 0, 0)
    else:
        header += struct.pack(">II", 12, 1) + make_sample.name("_FillValue") + struct.pack(f">II{code}", kind, 1, fill)
    header += struct.pack(">II", kind, len(data))
    return header + struct.pack(">I", len(header) + 4) + data
