# Notes

## Open questions
- **Which files hold the fields?** SPEC.md names no format. The program reads classic NetCDF, which
  is what climate models write and has named variables and missing cells.
- **What does a variable keep when there's nothing to measure?** Read to the letter, a constant
  273.15 has no information, so it would keep no fraction bits and become 256. Such a variable is
  left exact. One that could have shown information, and is only noise, does keep no fraction bits.
- **What if the nearest value means "missing"?** Then that one cell is left exact, since losing a
  measurement is worse than keeping a few bits too many.

## Rules that must always hold
1. Each variable keeps the fewest fraction bits that reach the share I asked for.
2. A value goes to the nearest one of that width, and a tie goes to the even one.
3. Rounding again at the same width changes nothing.
4. A missing cell stays missing, and a measurement never turns into a missing cell.
5. Missing cells never count as evidence, and neither does what chance would give.
6. Unpacking gives me exactly the rounded file, or tells me that the packed one is damaged.
7. My input, my grid and everything else that isn't a rounded value stay as they were.
