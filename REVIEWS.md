# Reviews

## 2027-01-07, at fce85e1

No wrong value, broken bound or panic was found, and nothing wrong in what `--max-bits` writes.
There are four small bugs.

### What was tried
- 24,000 generated files against a model written for this review, by all four commands. They mixed
  CDF-1, 2 and 5, records, odd offsets, long headers, markers, ranges, and tiny and huge values,
  with every option. The widths, the error figures and every byte of the output agreed.
- 74,000 damaged headers and packed files, the latter with their checksums made right.
- A variable of 4.5 billion cells, 20,000 variables, 1.4 million small records, 6.7 GB through a
  pipe, and a wrong guess under a ceiling.
- Links to the input, the program piped into itself, closed and full streams, files cut short or
  doubled, eight runs with one output, killed runs, a growing input, and odd values for options.

### Bugs, worst first
1. **Short noise is taken for information up to three times as often as promised.**
   - Input: `measure` on a file of 20,000 double variables of 12 cells each, as for twelve months,
     filled by Python's `random.Random(1).gauss(0, 1)`.
   - Right: at most about 200 are cut. NOTES.md says that noise stays under the allowance 99 times
     in 100, and README.md that it beats chance about 1 time in 100.
   - Seen: 564 are cut, 27 of them to no fraction bits. With 16 cells it's 606, and with 24 it's
     457. Floats of 11 cells gave 2.7%. From 64 cells up, it's 1% or less.
2. **A file that only gains a record is refused, if the record is filled before it's written.**
   That's how the NetCDF library adds one by default, though here a script did it.
   - Input: `make_sample.py live.nc 1000`. Another program appends one record of zeros, overwrites
     it 4 KB at a time every 20 ms, and then raises the count to 1,001. Run `measure` or `pack`
     while it's overwriting.
   - Right: the charts of the 1,000 records, which never change. NOTES.md says that a file that
     only gains records "is read as it was then". It is, if the same writes extend the file.
   - Seen: exit 3 with `"live.nc": it has changed since it was read`, in six runs of six.
3. **A chart says that a variable never changes when it does.**
   - Input: `measure` on the floats `5, 5, NaN, 1, NaN, 2, NaN, 3`. A grid of 2,859 scattered rain
     gauges, whose only two neighbors were both dry, does the same.
   - Right: "too few pairs", since there's one pair and the values differ.
   - Seen: "Left exact, since it never changes." The values are unharmed.
4. **`--keep` can't name a variable that has `=` in its name,** which NetCDF allows.
   - Input: a float variable `a=b`, with `--max-bits 4 --keep a=b=all`, or with `--keep a=b=3`.
   - Right: it keeps those bits, since `--keep` is the way to make an exception.
     `--max-error a=b=0` does find it.
   - Seen: exit 2 with `--keep isn't valid`.

### For the owner to decide
These follow README.md and NOTES.md, but could hurt. Each was seen.
- **A ceiling damages coordinates that aren't recognized.** A latitude in plain `degrees` that
  nothing names kept all its bits by the share. With `--max-bits 10`, its 3,170 values became 102.
  An `x` in `m` moved by 2 km, on a 1 km grid. Both had a `standard_name` that said what they were.
  Should that make them part of the grid? And should `cell_measures = "area:cella"`, with no space,
  which today leaves `cella` to be rounded?
- **A ceiling changes fill values that aren't recognized.** With `--max-bits 10`, cells of -999.9
  became -1000 where only the file had that `_FillValue`. In a double whose `missing_value` was the
  double 1e20, cells holding the float 1e20 became 1.00016e20. Both charts said "Missing: 0".
- **A ceiling merges codes that are stored as floats.** With `--max-bits 7`, the region numbers 1000
  to 1099 became 16 values. The share had kept them all.
- **Variables with little evidence can lose every fraction bit, with no option given.** The 30 layer
  thicknesses 10 × 1.07ⁱ became 4 values, up to 33% off. About 1 in 1,000 variables of Gaussian
  noise lost them too, by beating chance in the sign or the exponent. Should a cut need more
  evidence?
- **`--max-bits` can be slower than `--keep`,** which its ticket rules out. On 800 MB of zeros with
  one patch that the sample missed, `pack` took 0.09 s against 0.05 s.
- **The grid, noise and a bounded variable can be wider than the ceiling.** These are NOTES.md's
  two open questions.

## 2027-01-07, a second review, at 0c26da5

This looked where the first didn't. It found two more bugs, and again no wrongly rounded value or
broken bound. The code hasn't changed, so the first review's findings still stand.

### What was tried
- 3,268 generated files with variables of up to 5 million cells, on 1 to 16 threads, with long
  strides, ceilings, bounds, and patches that a sample can miss. The charts matched the first
  version's. The raised widths, the error figures and every byte matched a rounding written in C.
  Each was also packed by one of four earlier versions, and unpacked to the right bytes by today's.
- Errors injected into reading, writing, reserving, syncing and renaming, a limit on file size,
  signals, and pipes that stall for two minutes. No output was left half written.
- Files of over 30 GB, which didn't fit in memory, cold caches, and 3,000 variables in each record.
- Damage to a large file, repeated records, fields with few values, and rounding again and again.
- Writing through a memory map during a run. It mixed old and new cells with exit 0, which is the
  limit in README.md that the owner has accepted.

### Bugs, worst first
1. **Noise that's repeated in each record is taken for information, and can lose every fraction
   bit.** That's how a fixed field is stored if it's written at every time step.
   - Input: `measure` on 1,000 float variables of time 2 × station 5,000. Each has 5,000 values from
     Python's `random.Random(1).gauss(0, 1)`, and the same ones again in its second step.
   - Right: about 10 are cut, and the rest are left exact. README.md says that pure noise beats
     chance about 1 time in 100, and rule 5 that what chance gives is never evidence. A second copy
     says nothing new about a cell's neighbor along `station`.
   - Seen: 268 are cut, 46 of them to no fraction bits. With four steps it's 888 and 69. With one
     step it's 14 and none.
2. **One flipped bit in a large file's header can take half a minute and 10 GB to refuse, or crash.**
   - Input: `make_sample.py t.nc 3650`, which is 4 GB. Change the byte at offset 12 from 0 to 0x80,
     and run `measure`.
   - Right: exit 1, quickly and in little memory. The sound file is measured in 0.1 s. README.md
     says that damaged input doesn't cause a crash, and that only a pipe or a file of small records
     is held whole.
   - Seen: exit 1 after 28 s, having used over 10 GB. Single bits at offsets 13, 16 and 64 took 15
     to 33 s, and 7 to 10 GB. Under `prlimit --data=2000000000`, where the sound file packs, it
     stops with exit 102, `stopped: Memory` and a stack trace.

### For the owner to decide
These follow README.md and NOTES.md, but could hurt. Each was seen, and none needs a ceiling.
- **Two odd cells side by side bring back the ruin of noise that an earlier ticket mended.** 5,000
  station temperatures of 288 ± 1 K are left exact. With two neighbors set to 0, all the others
  became 256, for 198 seeds of 200. Two of an unmarked -9999 did the same, and two real readings
  near 245 K left only 256 and 320. Should one pair be enough to decide a cut?
- **A field with no noise can move by a third, even at `--share 100%`.** Fraction bits that never
  change hold no information, so they're dropped. A 192 × 288 grid with 12 in one half and 24 in the
  other became 8 and 32. At the default share, a map of 0.05 and 0.8 became 0.0625 and 1. More
  evidence wouldn't help, as these had 55,104 pairs. Should such bits be kept, as a constant's are?
- **Packing a rounded file rounds it further.** README.md says that the cut can fall, but not how
  far. With no options, `round` and then `pack` took the sample's `tos` from 5 bits to 4, which moved
  78,526 cells again. At `--share 95%`, eight rounds took `pr` from 20 bits to none. Should a
  variable whose low bits are all zero already keep its width?
