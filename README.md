# keepbits

Climate models write many digits that are only noise. keepbits finds the bits of a NetCDF file that
carry real information, rounds away the rest, and packs what remains into a much smaller file.

For each variable, it measures how well each bit predicts the same bit in the neighboring cell, and
takes off what chance would give. It then keeps the fewest fraction bits that hold the share of that
information you ask for, which it calls the cut. The method follows Klöwer and others, *Compressing
atmospheric data into its real information content* (2021).

## Try it

These commands build the program, make an example file of 4 MB, and run each job on it.

    stet build -o tmp/keepbits
    cd tmp
    python3 ../examples/make_sample.py example.nc

    ./keepbits measure example.nc             # chart each variable's cut
    ./keepbits round example.nc rounded.nc    # write the same file, with the noise zeroed
    ./keepbits pack example.nc example.kb     # round, and pack by bit plane
    ./keepbits unpack example.kb unpacked.nc  # write what round would have written

The first three jobs print a chart like this for each variable:

    tas: float32, time 4 × lat 192 × lon 288
      Cells: 221,184. Missing: 0. Pairs of neighbors along lon: 220,416.
      bit             information, less 0.000042525 for chance       share so far
      sign            never changes
      exponent 1-7    never changes
      exponent 8      0.521800 ██████████████████▉                       11.0907%
      fraction 1      0.521800 ██████████████████▉                       22.1814%
      fraction 2      0.521800 ██████████████████▉                       33.2721%
      fraction 3      0.893693 ████████████████████████████████▎         52.2673%
      fraction 4      0.770207 ███████████████████████████▊              68.6378%
      fraction 5      0.687594 ████████████████████████▉                 83.2524%
      fraction 6      0.508416 ██████████████████▍                       94.0587%
      fraction 7      0.249158 █████████                                 99.3544%
      ─────────── cut ───────────────────────────────────────────────────────────
      fraction 8      0.030371 █▏                                       100.0000%
      fraction 9-23   no better than chance
      Keeps 7 of 23 fraction bits, the fewest that reach 99% of the information.

The charts go to standard error if the output is standard output, as with /dev/stdout. The exit code
is 1 for input that's damaged or of another kind, 2 for a wrong command line, and 3 if a file can't
be read or written.

## Choosing how much to keep

`measure`, `round` and `pack` take the same options. Rounding can't be undone, so read the
[limits](#limits) before you throw away an original.

| Option | Meaning |
|-|-|
| `-s`, `--share SHARE` | How much of the information to keep, as `0.99` or `99%`, which is the default |
| `--along DIMENSION` | Pair cells along this dimension, in each variable that has it. Otherwise it's the last one that's longer than 1 |
| `--keep VARIABLE=BITS` | Give a variable this many fraction bits, or `all`. It can be repeated |
| `--max-bits BITS` | Lower any cut that's wider than this, from 0 to 52, unless `--keep` names the variable |
| `--max-error BOUND` | Add bits until no value moves further than this. It can be repeated, and every bound is met |
| `--errors` | Report how far the values move. Any `--max-error` does so too, for the whole file |

### What is left exact

Only floats and doubles are rounded. Two kinds of variable are left exact, at any share and under
any ceiling or bound, unless `--keep` names them. Their charts say why.

- **The grid** is left exact. A variable is part of it if its dimension or an attribute such as
  `coordinates` names it, or if its units are a latitude's, a longitude's or a date's, such as
  `degrees_north` or `days since 1850`.
- **A variable with too little evidence** is left exact. A cut needs at least 100 pairs of
  neighbors, and one bit with information of 0.05 or more, after the allowance for chance. That bit
  may be the sign or part of the exponent.

Missing cells keep every bit too, and never count as evidence. They are NaNs, infinities, and the
cells that `_FillValue`, `missing_value` or a valid range marks. A variable with no `missing_value`
takes the file's, and no other attribute of the file marks cells.

In a double variable, a `missing_value` or `_FillValue` that's stored as a float marks two values:
the float's own, and the double nearest to the shortest decimal that reads back as that float. So
-999.9f marks -999.9000244140625 and -999.9, but no other near value. A marker that's given as text
marks one value, and a valid range ends at the float's own.

### Setting a ceiling

`--max-bits` lowers each cut that's over it, for floats and doubles alike, even though that falls
short of the share. This packs the example file into 445,285 bytes in place of 698,277, by lowering
`pr`:

    ./keepbits pack example.nc example.kb --max-bits 10

      Keeps 10 of 23 fraction bits, lowered from 23 by --max-bits.

A variable can still be wider than the ceiling if `--keep` names it, if it's left exact, or if a
bound needs more bits.

### Bounding the errors

A cell's error is the exact distance from its value in the input to the one that's written, in
stored units. Its relative error is that over the size of the input's value. `--errors` adds a line
to each chart that has a width, with both figures rounded up:

    ./keepbits measure example.nc --errors

      Keeps 7 of 23 fraction bits, the fewest that reach 99% of the information.
      Cells moved: 221,179. Largest error: 1.00e+00. Largest relative error: 0.3889%.

`--max-error` starts from the width that the share, `--max-bits` or `--keep` gives, and keeps the
fewest bits from there up that meet all the variable's bounds. An error that equals a bound meets
it.

    ./keepbits pack example.nc example.kb --max-error tas=0.05

      Keeps 12 of 23 fraction bits, raised from 7 to stay within --max-error.
      Cells moved: 221,088. Largest error: 3.13e-02. Largest relative error: 0.0122%.

| Bound | What it limits |
|-|-|
| `tas=0.05`, `tas=1e-7` | Each error in that variable. It may be 0 |
| `tas=0.5%` | Each relative error in it. It's from 0 to 100%, with at most four decimal places |
| `0.5%` | Each relative error in every variable |

To round by a bound alone, as for rainfall or noise, write `--keep pr=0 --max-error pr=1%`.

## Limits

**Some values can lose more than you expect.** `--keep NAME=all` protects any variable.

- Fraction bits that never change can be dropped, since they hold no information. So a field of 12
  and 24 becomes 8 and 32, even at `--share 100%`. `--max-error NAME=0` prevents that too.
- A ceiling also rounds codes, and coordinates and fill values that aren't recognized. With
  `--max-bits 7`, the region numbers 1000 to 1099 merge, and an unmarked -999.9 becomes -1000.
- A coordinate that nothing names is rounded if it has other units, such as `m` or plain `degrees`.
- A long run of odd cells that aren't marked as missing can decide a cut. Among 5,000 noisy
  temperatures, 35 zeros in a row do. Marking them with `missing_value` prevents that.
- Short noise that's repeated in each step, as for 100 stations, can decide a cut too. Noise with
  barely 100 pairs can also pass by luck, about 1 time in 5,000.
- Packing or rounding a rounded file can round it further, since the cut is a share of what's left.
  `--max-error 0%` prevents that, and so does giving the same widths with `--keep`.
- Errors are measured against this run's input, so rounding twice can add to them.
- More bits can give a larger error, since a cell stays exact if its nearest value would be missing.
  So a bound that's met at one width may not be at the next.

**Some variables keep more than you expect.** `--keep` can round them.

- Runs of exact zeros, as in rainfall, are evidence and make every bit predictable, so such a
  variable may keep all its bits. Its chart has a flat tail, as that of `pr` in the example file
  does. `--max-bits` lowers all such variables at once.
- A very sparse field, such as rain in a few cells among zeros, stays exact even under a ceiling.

**There are some things that it can't read, name or see.**

- It reads only classic NetCDF (CDF-1, 2 and 5). Convert NetCDF-4 first, with `nccopy -k cdf5`.
- `--keep` can't name a variable that has `=` in its name, though `--max-error NAME=0` can.
- "Never changes" in a chart speaks only of the cells that are in pairs. A cell whose neighbors are
  missing may hold another value.
- A NetCDF file has no checksum, so damage that leaves it well formed isn't noticed.
- A write to the input during a run isn't noticed if it moves neither of the file's times. That can
  happen through a memory map, or within the same tick of the disk's clock as the write before.
- The whole input is held in memory if it's a pipe, or if its records have less than about 1 KB for
  each variable of floats. The whole output is if it's a symbolic link, a pipe or a device.

## Speed and memory

These figures are for ten years of daily output, 4 GB, on four cores with AVX-512 and with the input
in the system's cache. slow/ten_years.sh makes that file and times it.

| Command | Time | Memory | What limits it |
|-|-|-|-|
| measure | 0.27 s | 4 MB | reading, which takes over half of that |
| round | 2.0 s | 5 MB | the disk, at about 2 GB/s |
| pack | 0.65 s | 11 MB | the processor |
| unpack | 1.9 s | 7 MB | the disk |

- `round` and `pack` guess the widths from a small part of the cells, and start writing by those.
  Every pair is still counted, and the count decides. After a wrong guess they write that part
  again.
- `--max-bits` takes the same time as giving its widths with `--keep`, unless the guess is wrong.
  For a field so sparse that the guess saw only zeros, `pack` took twice as long.
- `--errors` and `--max-error` take one more pass over each variable that's rounded, in the same
  memory, and another if a cell that the guess missed needs more bits. With a bound on every
  variable, `pack` took 1.5 to 2.5 times as long, which includes packing the added bits.
- A header is checked before it's loaded, so any flipped bit that gets this file's header refused
  takes a few milliseconds.
- A file that gains records while it's read takes a second try and two passes for checksums, which
  need 1 MB of memory for each GB.

## What you can rely on

It's proved that values are rounded correctly, that missing cells are left alone, that the cut is
the smallest that holds your share of what was measured, and that packed cells come back exactly.
The formula for information, and the reading and writing of whole files, are only tested.

### What's proved

These hold for every input, in the code that really runs. They are about cells that have been read
into memory and calls that succeed, so they don't rule out a crash, or a good file being refused.

- **A value is rounded to the nearest number of the kept width,** and a tie goes to the even one.
  Rounding again at the same width changes nothing.
- **A missing cell stays missing, and no other becomes so.** A cell keeps all its bits if it's
  missing, or if its nearest number would be. NaNs and infinities are missing, and so are the
  numbers that were read from `_FillValue` and `missing_value`, or from the file's `missing_value`
  if the variable has none.
- **Missing cells are never evidence.** The fast count of the cells in memory equals a count of one
  pair and one bit at a time. A pair adds nothing if either cell is missing, or if the first ends
  its line.
- **A variable keeps the fewest bits that reach the share** of its measured information, or the
  ceiling if that's lower, before any bound. There are two exceptions, which the ceiling doesn't
  lower. A variable that `--keep` names gets that width. Otherwise, one keeps all its bits if it has
  under 100 pairs or no bit with 0.05 of measured information, or was found to be part of the grid.
- **The chart is given the width that's written.** That width comes from counting the whole
  variable, and never from the guess. Anything that was written at another width is written again.
- **Errors aren't understated** for the cells in memory. They're measured on the same rounding
  that's written. The largest error is exact, and the largest relative error is the exact one
  rounded up. The loop that counts moved cells is exact too.
- **A bound never takes a bit away,** and with no bound none is added. A width is only accepted if
  its errors pass a check against each of the variable's bounds. That check is only tested, so it
  isn't proved that every value stays within a bound.
- **Packing loses nothing more.** Cells are packed up to 4,096 at a time, and unpacking those gives
  them back byte for byte, at either precision and any width.
- **Your input isn't replaced.** Nothing is saved until a check has found that the output isn't the
  input.
- **The charts stay out of your output.** They only go to standard output if a check has found that
  it isn't the file that was saved.

### What's checked on every run

- A variable's count has to have looked at as many cells as the variable has.
- A packed file's checksum has to be right before anything is unpacked.
- The input has to be unchanged before anything is saved or printed. That goes by its size and its
  times, including the one that `cp -p` can't set back. A file that's gaining records goes by
  checksums of the counted ones, as they're read and again at the end.

### What's only tested

- A whole file unpacks to the rounded file, including all that isn't floats. `round` reaches each
  cell of a variable, and leaves every other byte alone. Generated files of many layouts are
  compared with a plain version.
- The command line, the header and its attributes are read correctly, and the cells and the grid are
  found. That includes units, the valid range, the default fill, the second value of a float marker,
  and that no other cell is missing.
- The grid, and a variable with too little evidence, come out of the whole command unchanged.
- The counts of a variable's pieces add up to that of the whole. The information, the allowance for
  chance and the text of the chart are right. test/reference.py compares the cuts and the values
  with a plain version's.
- No value in a whole file is further off than a bound, the fewest bits are added, and the errors
  that are printed are those of all the cells. test/bounds.py checks that with exact fractions.
- A bound on one variable widens no other, and the ceiling adds no bit to one that a bound widens.
- A wrong guess leaves no trace in the output.
- One generated file, at three sets of widths, is rounded and packed to the same bytes as the first
  version wrote. Other files may differ from that version's, since more is now left exact or taken
  as missing. A file that was packed by earlier rules still unpacks to the same bytes.
- Damaged input is refused and doesn't cause a crash, and a crash leaves no half-written output. A
  flipped bit in a header doesn't make a command load the data after it.
- Each command starts again if its input is replaced or edited before any one of its file
  operations. It gives up if that keeps happening, unless the input only gains records. Those may be
  appended, or filled in after room was made for them.

The test files come from three small writers in this project, and from the owner's example cases,
which are in test/data. None is known to have come from the NetCDF library itself.

## Working on it

`stet prove --thorough` proves the claims, and `stet test --thorough --scripts` runs the tests.
NOTES.md has the rules that must always hold, and the finer ones that this page leaves out. The
tests of the whole command are in src/end_to_end, and the longer proofs are in src/proofs.

| Job | Where it's done in src/ | Where its main claims are |
|-|-|-|
| Reading | netcdf.stet, input.stet, growing.stet | These are only tested |
| Finding missing cells | conventions.stet, missing.stet | `missing_cells`, `mark_present` |
| Counting | pairs.stet, columns.stet | `chunk_is_counted` |
| Choosing the cut | survey.stet, evidence.stet, cut.stet | `Survey.plan_from_full_tally` |
| Errors and bounds | trials.stet, errors.stet | `Trial.add_block`, `Errors.add_cells`, `Survey.bounded` |
| Rounding | rounding.stet | `round_cells` |
| Writing | main.stet, rewriting.stet, archive.stet | The top of main.stet, `rewriting.round`, `archive.pack` |
| Packing | blocks.stet, bitplanes.stet, planes.stet | `block_reads_back`, `changes_read_back`, `plane_reads_back` |

The packed format is described at the top of archive.stet and the three files for packing.
block_format.stet defines a block's bytes exactly.
