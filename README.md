# keepbits

Climate models write many digits that are only noise. For each variable of a NetCDF file, keepbits
measures how well each bit predicts the same bit in the neighboring cell, takes off what chance would
give, and keeps the fewest fraction bits that hold the share of that information you ask for. It
rounds away the rest, and packs what remains by bit plane. The method follows Klöwer and others,
*Compressing atmospheric data into its real information content* (2021).

## Try it

    stet build -o tmp/keepbits
    cd tmp
    python3 ../examples/make_sample.py sample.nc

    ./keepbits measure sample.nc                          # chart each variable's cut
    ./keepbits round sample.nc rounded.nc --share 99.9%   # the same file, with the noise zeroed
    ./keepbits pack sample.nc sample.kb --keep pr=4       # round, and pack by bit plane
    ./keepbits unpack sample.kb unpacked.nc               # what round would have written

The first three print a chart like this for each variable:

    tas: float32, time 4 × lat 192 × lon 288
      Cells: 221,184. Missing: 0. Pairs of neighbors along lon: 220,416.
      bit             information, less 0.000042525 for chance       share so far
      sign            never changes
      exponent 1-7    never changes
      exponent 8      0.521800 ██████████████████▉                       11.0907%
      fraction 1      0.521800 ██████████████████▉                       22.1814%
      fraction 2      0.521800 ██████████████████▉                       33.2721%
      fraction 3      0.893693 ████████████████████████████████▎         52.2673%
      fraction 4      0.770207 ███████████████████████████▊              68.6378%
      fraction 5      0.687594 ████████████████████████▉                 83.2524%
      fraction 6      0.508416 ██████████████████▍                       94.0587%
      fraction 7      0.249158 █████████                                 99.3544%
      ─────────── cut ───────────────────────────────────────────────────────────
      fraction 8      0.030371 █▏                                       100.0000%
      fraction 9-23   no better than chance
      Keeps 7 of 23 fraction bits, the fewest that reach 99% of the information.

| Option | Meaning |
|-|-|
| `-s`, `--share SHARE` | How much of the information to keep, as `0.99` or `99%`, which is the default |
| `--along DIMENSION` | Pair cells along this dimension, in each variable that has it. Otherwise it's the last one that's longer than 1 |
| `--keep VARIABLE=BITS` | Give a variable this many fraction bits, or `all`. It can be repeated |

The exit code is 1 for input that's damaged or of another kind, 2 for a wrong command line, and 3 if
a file can't be read or written.

## Good to know

- It reads classic NetCDF (CDF-1, 2 and 5). Convert NetCDF-4 first, with `nccopy -k cdf5`.
- Only floats and doubles are rounded. Coordinates and the rest of the grid stay exact.
- Runs of exact zeros, as in rainfall, make every bit predictable, so such a variable may keep all
  its bits. The chart then has a flat tail, as the sample's `pr` does. Use `--keep` for it.
- Measuring a rounded file again can give a lower cut, as it's a share of what's left. To repeat a
  rounding, give the same widths with `--keep`.
- The packed format is described at the top of src/archive.stet, src/blocks.stet,
  src/bitplanes.stet and src/planes.stet.

## Speed and memory

These are for ten years of daily output, 4 GB, on four cores with AVX-512 and with the input in the
system's cache. slow/ten_years.sh makes that file and times it.

| Command | Time | Memory | What limits it |
|-|-|-|-|
| measure | 0.27 s | 4 MB | reading, which takes over half of that |
| round | 2.0 s | 5 MB | the disk, at about 2 GB/s |
| pack | 0.65 s | 11 MB | the processor |
| unpack | 1.9 s | 7 MB | the disk |

- `round` and `pack` start writing by the widths that a sample suggests. Every pair is still counted,
  and the count decides. If the sample was wrong, they write that part again, which takes longer.
- The whole input is held in memory if it's a pipe, or if its records have less than about 1 KB for
  each variable of floats. The whole output is if it's a symbolic link or a device, such as
  /dev/stdout.

## What's proved

- Given each bit's information, the cut that's chosen reaches the share, and no smaller one does.
- The bit arithmetic of rounding takes a finite value to the nearest pattern of the kept width, takes
  a tie to the even one, and keeps the sign.
- The rule for a cell is to round it so, unless it's missing or that pattern would be. By that rule,
  rounding again at the same width changes nothing, and a cell is missing afterward exactly if it was
  before. That the fast loops follow the rule is only tested.
- A file is only saved after it has been found not to be the input.

## What's only tested

- That the nearest bit pattern is the nearest number, against floating-point rounding.
- That the loops which round cells and find the missing ones follow the rules, against plain versions
  that take a cell at a time. Their claims are marked `tested`.
- Reading NetCDF, finding a variable's cells, and telling from its attributes which are missing.
- Counting pairs and leaving out the missing ones, against a plain count of one bit at a time.
- The information, the allowance for chance, which variables are left exact, and the chart.
- That the whole command makes the same cuts and values as a plain version, test/reference.py.
- That a wrong guess at a width makes no difference to the charts or the output.
- That a block is packed as a plain version packs it, and that files come out as the first version
  wrote them.
- That unpacking gives the rounded file byte for byte. Its checksum is checked on every run.
- That damaged input doesn't cause a crash, and that a crash leaves no half-written output.
- That an input which changes while it's read is noticed.

The test files come from two writers in this project. None came from the NetCDF library itself.
