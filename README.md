# keepbits

Climate models write many digits that are only noise. For each variable of a NetCDF file, keepbits
measures how well each bit predicts the same bit in the neighboring cell, takes off what chance would
give, and keeps the fewest fraction bits that hold the share of that information you ask for. It
rounds away the rest, and packs what remains by bit plane. The method follows Klöwer and others,
*Compressing atmospheric data into its real information content* (2021).

## Try it

    stet build -o tmp/keepbits
    cd tmp
    python3 ../examples/make_sample.py sample.nc

    ./keepbits measure sample.nc                          # chart each variable's cut
    ./keepbits round sample.nc rounded.nc --share 99.9%   # the same file, with the noise zeroed
    ./keepbits pack sample.nc sample.kb --keep pr=4       # round, and pack by bit plane
    ./keepbits unpack sample.kb unpacked.nc               # what round would have written

The first three print a chart like this for each variable:

    tas: float32, time 4 × lat 192 × lon 288
      Cells: 221,184. Missing: 0. Pairs of neighbors along lon: 220,416.
      bit             information, less 0.000042525 for chance       share so far
      sign            never changes
      exponent 1-7    never changes
      exponent 8      0.521800 ██████████████████▉                       11.0907%
      fraction 1      0.521800 ██████████████████▉                       22.1814%
      fraction 2      0.521800 ██████████████████▉                       33.2721%
      fraction 3      0.893693 ████████████████████████████████▎         52.2673%
      fraction 4      0.770207 ███████████████████████████▊              68.6378%
      fraction 5      0.687594 ████████████████████████▉                 83.2524%
      fraction 6      0.508416 ██████████████████▍                       94.0587%
      fraction 7      0.249158 █████████                                 99.3544%
      ─────────── cut ───────────────────────────────────────────────────────────
      fraction 8      0.030371 █▏                                       100.0000%
      fraction 9-23   no better than chance
      Keeps 7 of 23 fraction bits, the fewest that reach 99% of the information.

| Option | Meaning |
|-|-|
| `-s`, `--share SHARE` | How much of the information to keep, as `0.99` or `99%`, which is the default |
| `--along DIMENSION` | Pair cells along this dimension, in each variable that has it. Otherwise it's the last one that's longer than 1 |
| `--keep VARIABLE=BITS` | Give a variable this many fraction bits, or `all`. It can be repeated |
| `--max-bits BITS` | Lower any cut that's wider than this, from 0 to 52, unless `--keep` names the variable |
| `--max-error BOUND` | Add bits until no value moves further than this. It can be repeated, and every bound is met |
| `--errors` | Report how far the values move. Any `--max-error` does so too, for the whole file |

The exit code is 1 for input that's damaged or of another kind, 2 for a wrong command line, and 3 if
a file can't be read or written.

## How much evidence a cut needs

The share cuts a variable only if it has at least 100 pairs, and at least one bit has information of
0.05 or more, after the allowance for chance. The sign and the exponent count too. Any other variable
is left exact, at any share and under any ceiling, and its chart says why. `--keep` can still round it.

      Left exact, since no bit holds enough information.

The rule has limits:

- A long run of odd cells that aren't marked as missing can still decide a cut. Among 5,000 noisy
  temperatures, 35 zeros in a row do. Mark them with `missing_value`, or use `--keep NAME=all`.
- So can short noise that's repeated in each step, as for 100 stations. Noise with barely 100 pairs
  can also pass by luck, about 1 time in 5,000.
- A very sparse field, such as rain in a few cells among zeros, stays exact even under a ceiling.
  Use `--keep` to round it.

## One ceiling for the whole file

`--max-bits` lowers each cut that's over it, for floats and doubles alike, even though that falls
short of the share. This takes the packed sample from 698,277 bytes to 445,285, by lowering `pr`:

    ./keepbits pack sample.nc sample.kb --max-bits 10

      Keeps 10 of 23 fraction bits, lowered from 23 by --max-bits.

Three kinds of variable can still be wider than the ceiling:

- One that `--keep` names, with a number or `all`.
- One that's left exact, which is the grid and any with too little evidence. `--keep` can round it.
- One that would break a bound of `--max-error`. It gets the fewest added bits that meet its bounds,
  and its chart says that it was raised.

## How far values move

A cell's error is the exact distance from its value in the input to the one that's written, in stored
units. Its relative error is that over the size of the input's value. `--errors` adds a line to each
chart that has a width, with both figures rounded up:

    ./keepbits measure sample.nc --errors

      Keeps 7 of 23 fraction bits, the fewest that reach 99% of the information.
      Cells moved: 221,179. Largest error: 1.00e+00. Largest relative error: 0.3889%.

`--max-error` starts from the width that the share, `--max-bits` or `--keep` gives, and keeps the
fewest bits from there up that meet all the variable's bounds. An error that equals a bound meets it.

    ./keepbits pack sample.nc sample.kb --max-error tas=0.05

      Keeps 12 of 23 fraction bits, raised from 7 to stay within --max-error.
      Cells moved: 221,088. Largest error: 3.13e-02. Largest relative error: 0.0122%.

| Bound | What it limits |
|-|-|
| `tas=0.05`, `tas=1e-7` | Each error in that variable. It may be 0 |
| `tas=0.5%` | Each relative error in it. It's from 0 to 100%, with at most four decimal places |
| `0.5%` | Each relative error in every variable |

- **Errors are against this run's input, so rounding twice can add to them.**
- To round by a bound alone, as for rainfall or noise, write `--keep pr=0 --max-error pr=1%`.
- A variable that's left exact, such as the grid, stays so.
- More bits can give a larger error, since a cell stays exact if its nearest value would be missing.
  So a bound that's met at one width may not be at the next.

## What can go wrong

- **A ceiling also rounds codes, and coordinates and fill values that aren't recognized.** With
  `--max-bits 7`, the region numbers 1000 to 1099 merge, and an unmarked -999.9 becomes -1000.
  `--keep NAME=all` prevents that.
- **Fraction bits that never change can be dropped,** since they hold no information. So a field of
  12 and 24 becomes 8 and 32, even at `--share 100%`. `--keep NAME=all` prevents that, and so does
  `--max-error NAME=0`.
- **Packing a rounded file can round it further,** and so can rounding it again, since the cut is a
  share of what's left. `--max-error 0%` prevents that, and so does giving the same widths with
  `--keep`.

## Good to know

- It reads classic NetCDF (CDF-1, 2 and 5). Convert NetCDF-4 first, with `nccopy -k cdf5`.
- If the output is standard output, as with /dev/stdout, the charts go to standard error.
- Only floats and doubles are rounded. Coordinates and the rest of the grid stay exact. A variable
  is part of the grid if its dimension or an attribute such as `coordinates` names it, or if its
  units are a latitude's, a longitude's or a date's, such as `degrees_north` or `days since 1850`.
- A coordinate in other units, such as `m` or plain `degrees`, that nothing names, is rounded. Use
  `--keep NAME=all` for it.
- A variable with no `missing_value` takes the file's, as if it were its own. One that has its own
  ignores the file's. No other attribute of the file marks cells.
- In a double variable, a `missing_value` or `_FillValue` that's stored as a float marks two values:
  the float's own, and the double nearest to the shortest decimal that reads back as that float. So
  -999.9f marks -999.9000244140625 and -999.9. No other near value is missing. A marker that's given
  as text marks one value, and a valid range ends at the float's own.
- Runs of exact zeros, as in rainfall, make every bit predictable, so such a variable may keep all
  its bits. The chart then has a flat tail, as the sample's `pr` does. Use `--max-bits` to lower
  all such variables at once, or `--keep` for one.
- The packed format is described at the top of src/archive.stet, src/blocks.stet,
  src/bitplanes.stet and src/planes.stet. src/block_format.stet defines a block's bytes exactly.

## Speed and memory

These are for ten years of daily output, 4 GB, on four cores with AVX-512 and with the input in the
system's cache. slow/ten_years.sh makes that file and times it.

| Command | Time | Memory | What limits it |
|-|-|-|-|
| measure | 0.27 s | 4 MB | reading, which takes over half of that |
| round | 2.0 s | 5 MB | the disk, at about 2 GB/s |
| pack | 0.65 s | 11 MB | the processor |
| unpack | 1.9 s | 7 MB | the disk |

- `round` and `pack` start writing by the widths that a sample suggests. Every pair is still counted,
  and the count decides. If the sample was wrong, they write that part again, which takes longer.
- `--max-bits` takes the same time as giving its widths with `--keep`, unless the sample is wrong
  about them. For a field so sparse that the sample saw only zeros, `pack` took twice as long.
- `--errors` and `--max-error` take one more pass over each variable that's rounded, in the same
  memory, and another if a cell that the sample missed needs more bits. With a bound on every
  variable, `pack` took 1.5 to 2.5 times as long, which includes packing the added bits.
- A header is checked before it's loaded. Any flipped bit that gets this file's header refused takes
  a few milliseconds.
- A file that gains records while it's read takes a second try and two passes for checksums, which
  need 1 MB of memory for each GB.
- The whole input is held in memory if it's a pipe, or if its records have less than about 1 KB for
  each variable of floats. The whole output is if it's a symbolic link, a pipe or a device, such as
  /dev/stdout.

## What's proved

These are about the code that really runs, vector loops included, for every input. They cover the
calls that succeed, so they don't rule out a panic, or a good file being refused. The longer proofs
are in src/proofs.

- **Rounding** (`round_cells`). Each cell that it's given goes to the nearest number of the kept
  width, and a tie goes to the even one. The exceptions are a missing cell, and one whose nearest
  number would be missing, which keep all their bits. So a cell is missing afterward exactly if it
  was before. Rounding again at the same width changes nothing.
- **Missing cells** (`missing_cells`, `mark_present`). NaNs, infinities, and the numbers that were
  read from `_FillValue` and `missing_value` are missing. So are those from the file's
  `missing_value`, if the variable has none. The loop that marks missing cells for the count marks
  just those that the variable's markers and limits name.
- **Counting** (`chunk_is_counted`). For each chunk of cells that has been read, the word-at-a-time
  count equals a count of one pair and one bit at a time. A pair adds nothing if either cell is
  missing, or if the first ends its line.
- **The cut** (`Survey.plan`). Before any bound, a variable keeps the fewest bits that reach the
  share of its measured information, or the ceiling if that's lower. There are two exceptions, which
  the ceiling doesn't lower. A variable that `--keep` names gets that width. Otherwise, one that has
  under 100 pairs or no bit with 0.05 of measured information, or was found to be part of the grid,
  keeps all its bits.
- **Errors** (`Trial.add_block`, `Errors.add_cells`). For each block of cells that has been read, the
  errors are measured on the same rounding that's written. The largest error is exact, and the
  largest relative error is the exact one rounded up. The loop that counts moved cells is exact too.
- **Bounds** (`Survey.bounded`). A bound never takes a bit away, and with no bound none is added. A
  width is only accepted if the errors that were found pass a check against each of the variable's
  bounds. That check is only tested, so it isn't proved that every value stays within a bound.
- **The width that's written** (`rewriting.round`, `archive.pack`). The width that's handed to the
  chart comes from counting the whole variable, and never from the sample. Anything that was written
  at another width is taken back, and written again at that one.
- **Packing** (`block_reads_back`, `plane_reads_back`, `changes_read_back`). Unpacking a block gives
  back the cells that were packed, byte for byte, for any cells, either precision and any width.
  That includes its Gray code, its planes and its exceptions.
- **The input.** Nothing is saved until a check has found that the output isn't the input.
- **The output.** The charts only go to standard output if a check has found that it isn't the file
  that was saved.

## What's checked on every run

- That a variable's count has looked at as many cells as it has.
- A packed file's checksum, before anything is unpacked.
- That the input hasn't changed, before anything is saved or printed. That goes by its size and its
  times, including the one that `cp -p` can't set back. A file that's gaining records goes by
  checksums of the counted ones, as they're read and again at the end. A write that moves neither
  time isn't noticed, as with one through a memory map, or within the same tick of the disk's clock
  as the one before.

## What's only tested

The proofs stop at a chunk or a block that's in memory. Moving those to and from files is tested.

- That a whole file unpacks to the rounded file. The proof leaves out how its blocks are framed and
  found, and all that isn't floats. Generated files of many layouts are compared with a plain version.
- That `round` reaches each cell of a variable, and leaves every other byte alone.
- Reading NetCDF and the command line, finding a variable's cells and the grid, and reading its
  attributes. That includes its units, the valid range, the default fill, the second value of a
  float marker, and that no other cell is missing.
- That the grid, and a variable with too little evidence, come out of the whole command unchanged.
- Cutting a variable into chunks, reading each with its neighbors, and adding up their counts.
- That no value in a whole file is further off than a bound, and that the fewest bits are added.
  That includes trying every block, adding up their errors and moved cells, and printing those. It
  also includes that a bound on one variable widens no other. test/bounds.py checks the widths, the
  values and the figures against exact fractions.
- That the ceiling adds no bit to a variable that a bound then widens.
- The information, the allowance for chance, and the text of the chart.
- That the whole command makes the same cuts and values as a plain version, test/reference.py.
- That bytes which are taken back after a wrong guess leave no trace in the output.
- That files come out as the first version wrote them, and that one which was packed by earlier
  rules still unpacks to the same bytes.
- That damaged input is refused and doesn't cause a crash, and that a crash leaves no half-written
  output. A NetCDF file has no checksum, so damage that leaves it well formed isn't noticed.
- That a flipped bit in a header doesn't make a command load the data after it.
- That each command starts again if its input is replaced or edited before any one of its file
  operations, and gives up if that keeps happening, unless the input only gains records. Those
  may be appended, or filled in after room was made for them.

The test files come from two writers in this project. None came from the NetCDF library itself.
