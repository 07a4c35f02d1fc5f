# Test data

These small NetCDF files came with the owner's example cases, so nothing in this project writes
them. src/end_to_end/inputs.tests embeds them, and rows.tests beside it has the rows of their charts.
A variable holds floats, unless this says otherwise.

| File | What it holds |
|-|-|
| air.nc | `tas`: 272 cells of a noisy wave from 199 to 250, which is cut at 5 bits |
| faint.nc | 256 nearly random cells each of `under`, whose best bit has less than 0.05 of information, and `enough`, whose best has 0.0504 |
| flags.nc | CDF-5, with `flag`: four 16-bit integers, after some unused room. It has no floats |
| hundred_pairs.nc | A noisy wave followed by missing cells, which leaves 99 pairs in `under` and 100 in `enough` |
| ice.nc | The `pr` of rain.nc, and `ice`: 256 doubles that are mostly zeros, and are cut at 51 bits |
| levels.nc | 24 cells each of `dz`, which rises smoothly, and `gauge`, whose only pair is of equal cells |
| odd_cells.nc | `p`: 5,120 cells of noise near 720, with two unmarked zeros side by side |
| rain.nc | 256 cells each of `tas`, a noisy wave that's cut at 4 bits, and `pr`, which is mostly zeros and so keeps all 23 |
| repeated.nc | `height`: 1,024 stations of noise, the same in each of 4 steps |
| sea.nc | 256 cells each of the coordinate `x`, the doubles `sal`, `ice` with 40 missing, and the constant `flat` |
| stations.nc | CDF-2, with the coordinates `station` and `time`, and `t`: 64 records of 4 stations, smooth along time. Three cells are outside its `valid_range` of 130 to 250 |
