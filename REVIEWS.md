# Reviews

## 2027-01-07, at fce85e1

No wrong value, broken bound or panic was found, and nothing wrong in what `--max-bits` writes.
There are four small bugs.

### What was tried
- 24,000 generated files against a model written for this review, by all four commands. They mixed
  CDF-1, 2 and 5, records, odd offsets, long headers, markers, ranges, and tiny and huge values,
  with every option. The widths, the error figures and every byte of the output agreed.
- 74,000 damaged headers and packed files, the latter with their checksums made right.
- A variable of 4.5 billion cells, 20,000 variables, 1.4 million small records, 6.7 GB through a
  pipe, and a wrong guess under a ceiling.
- Links to the input, the program piped into itself, closed and full streams, files cut short or
  doubled, eight runs with one output, killed runs, a growing input, and odd values for options.

### Bugs, worst first
1. **Short noise is taken for information up to three times as often as promised.**
   - Input: `measure` on a file of 20,000 double variables of 12 cells each, as for twelve months,
     filled by Python's `random.Random(1).gauss(0, 1)`.
   - Right: at most about 200 are cut. NOTES.md says that noise stays under the allowance 99 times
     in 100, and README.md that it beats chance about 1 time in 100.
   - Seen: 564 are cut, 27 of them to no fraction bits. With 16 cells it's 606, and with 24 it's
     457. Floats of 11 cells gave 2.7%. From 64 cells up, it's 1% or less.
2. **A file that only gains a record is refused, if the record is filled before it's written.**
   That's how the NetCDF library adds one by default, though here a script did it.
   - Input: `make_sample.py live.nc 1000`. Another program appends one record of zeros, overwrites
     it 4 KB at a time every 20 ms, and then raises the count to 1,001. Run `measure` or `pack`
     while it's overwriting.
   - Right: the charts of the 1,000 records, which never change. NOTES.md says that a file that
     only gains records "is read as it was then". It is, if the same writes extend the file.
   - Seen: exit 3 with `"live.nc": it has changed since it was read`, in six runs of six.
3. **A chart says that a variable never changes when it does.**
   - Input: `measure` on the floats `5, 5, NaN, 1, NaN, 2, NaN, 3`. A grid of 2,859 scattered rain
     gauges, whose only two neighbors were both dry, does the same.
   - Right: "too few pairs", since there's one pair and the values differ.
   - Seen: "Left exact, since it never changes." The values are unharmed.
4. **`--keep` can't name a variable that has `=` in its name,** which NetCDF allows.
   - Input: a float variable `a=b`, with `--max-bits 4 --keep a=b=all`, or with `--keep a=b=3`.
   - Right: it keeps those bits, since `--keep` is the way to make an exception.
     `--max-error a=b=0` does find it.
   - Seen: exit 2 with `--keep isn't valid`.

### For the owner to decide
These follow README.md and NOTES.md, but could hurt. Each was seen.
- **A ceiling damages coordinates that aren't recognized.** A latitude in plain `degrees` that
  nothing names kept all its bits by the share. With `--max-bits 10`, its 3,170 values became 102.
  An `x` in `m` moved by 2 km, on a 1 km grid. Both had a `standard_name` that said what they were.
  Should that make them part of the grid? And should `cell_measures = "area:cella"`, with no space,
  which today leaves `cella` to be rounded?
- **A ceiling changes fill values that aren't recognized.** With `--max-bits 10`, cells of -999.9
  became -1000 where only the file had that `_FillValue`. In a double whose `missing_value` was the
  double 1e20, cells holding the float 1e20 became 1.00016e20. Both charts said "Missing: 0".
- **A ceiling merges codes that are stored as floats.** With `--max-bits 7`, the region numbers 1000
  to 1099 became 16 values. The share had kept them all.
- **Variables with little evidence can lose every fraction bit, with no option given.** The 30 layer
  thicknesses 10 × 1.07ⁱ became 4 values, up to 33% off. About 1 in 1,000 variables of Gaussian
  noise lost them too, by beating chance in the sign or the exponent. Should a cut need more
  evidence?
- **`--max-bits` can be slower than `--keep`,** which its ticket rules out. On 800 MB of zeros with
  one patch that the sample missed, `pack` took 0.09 s against 0.05 s.
- **The grid, noise and a bounded variable can be wider than the ceiling.** These are NOTES.md's
  two open questions.
