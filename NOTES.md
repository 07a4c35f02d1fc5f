# Notes

## Rules that must always hold
1. A variable with enough evidence keeps the fewest fraction bits that reach the share I asked for,
   or my ceiling if that's lower, and then meet the bounds that I gave. Enough is 100 pairs, and a
   bit with 0.05 of information. What chance would give never counts as evidence.
2. The ceiling never adds a bit, and doesn't lower a variable that `--keep` names or that's left
   exact.
3. No value that `round` or `unpack` gives me is further from my input's than a bound that I gave,
   even under a ceiling. A bound never takes a bit away, and adds only the fewest that meet it.
4. A value goes to the nearest one of its width, and a tie goes to the even one. Rounding again at
   the same width changes nothing.
5. A missing cell, such as one that a marker names, keeps every bit and never counts as evidence. No
   measurement is rounded into one.
6. My input stays as it was, and all that isn't a rounded value comes out exactly as it went in.
   Unless I give `--keep`, that includes my grid and any variable with too little evidence.
7. Unpacking gives me exactly the file that was rounded, even if an earlier version packed it, or
   tells me that the packed one is damaged.
8. A chart's width and errors are those of the file that's written, and no error is understated.
9. Damaged input is refused, and never causes a crash.

## Other rules

### Missing cells
- A cell is missing if it's outside `valid_min`, `valid_max` or `valid_range`. A NaN at one end of
  `valid_range` leaves that end open. With no `_FillValue`, NetCDF's default fill is missing.
- The attributes that mark cells may be text, such as `"-999, 1.e+20f"` or `"1.0D+20"`. A word that
  isn't a number is passed over.
- If a float marker has two shortest decimals, the nearer one counts, or on a tie the even one.

### The grid
- The attributes that name part of the grid are `coordinates`, `bounds`, `climatology`,
  `formula_terms` and `cell_measures`, of a variable or of the file. Commas may come between names.
- A variable is also part of the grid if its `units`, split at any of Unicode's white space, are
  three words or more of which the second is `since`, or are one of `degrees_north`, `degree_north`,
  `degrees_N`, `degree_N`, `degreesN`, `degreeN` and the same six with `east` and `E`. Case matters.

### Measuring and rounding
- The last cell of a line has no neighbor, even if the grid goes around the globe.
- A bit's information is its mutual information with the neighbor's, less an allowance for chance,
  and never below 0. With 100 pairs or more, independent noise stays under that allowance, at all
  of a variable's bits, about 99 times in 100.
- The sign and the exponent are measured as they're stored. They're always kept, and their
  information counts toward the share.
- The chart of a variable with too little evidence gives the first reason that fits: it has too few
  pairs (under 100), no bit holds enough information (but one has some), it never changes, it has
  too few pairs (under 1,000), or no bit does better than chance.
- "Lowered from" gives the share's width. If a bound then adds bits, the chart says "raised from"
  the ceiling.
- With no fraction bits, a tie goes to the value whose stored exponent is even.
- A tiny value that's rounded to zero has a relative error of 100%.

### Options
- A share has at most six decimal places, or four as a percentage. A bare `99` is refused.
- A ceiling may have leading zeros.
- If `--share` or `--max-bits` is given twice, or `--keep` names a variable twice, the last one
  counts. Only the last share or ceiling is checked.
- A name that isn't in the file is refused, in `--keep`, `--along` and `--max-error`.
- The name in a bound ends at the last `=`. The amount may have a `+` but no `-`, even as `-0`. One
  that's too large for a double is refused, as infinite, and one that's too small is 0. A percentage
  is otherwise written as a share's is.
- A bound on a variable that's left exact is met, and isn't refused. With `--keep`, the grid and
  noise are bounded like any other variable.

### Files
- NetCDF-4 is refused with advice on converting it.
- A header may be any length. One over 64 KB is called damaged if a name that ends past that point
  is empty or starts with a zero byte, or if it lists no variables and over 64 KB follows it. A
  packed file with such a header still unpacks.
- The header is copied as it is, so a rounded file doesn't record its widths.
- Only floats are compressed. A variable of a few cells takes up to 130 bytes more when it's packed.
- An existing output is replaced, unless it's the input. A run that's killed may leave a hidden file
  beside it, as large as the output, which the next run with that output removes.
- If the input changes while it's read, the command fails on the third try, and doesn't call it
  damaged. An input that's moved or removed meanwhile is still read.
- A NetCDF file that only gains records makes the command start again just once, and the records
  that were counted then are read. What follows them may be written meanwhile, and is copied as it's
  found, unrounded and uncounted. A count of records that falls is a change.
