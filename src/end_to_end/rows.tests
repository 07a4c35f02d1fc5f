// The rows of the charts of the files in test/data. A variable has the same rows at any width, so
// they're written here without the cut, and a test only gives the lines that it's about.

const cut_line = "  ─────────── cut ───────────────────────────────────────────────────────────"

// Draws the cut after this many fraction bits. If that's inside a run of bits, the run is split.
pub fn cut_after(kept: Int, rows: Str) -> Text {
  var lines = List<Text>()
  for line in rows.lines() {
    some((first, last)) = fraction_bits_of(line) else {
      lines.push(line)
      continue
    }

    finding = line[label_width..]
    if first <= kept { lines.push(label(first, min(kept, last)) + finding) }
    if first <= kept + 1 <= last { lines.push(cut_line) }
    if kept < last { lines.push(label(max(first, kept + 1), last) + finding) }
  }

  if not lines.has(cut_line) { lines.push(cut_line) }
  lines.join("\n")
}

// Returns the first and the last bit of a row such as "fraction 9-15", or none for any other line.
fn fraction_bits_of(line: Str) -> (Int, Int)? {
  (bits, _) = (try line.strip_prefix("  fraction ")).cut(' ')
  (first, last) = bits.cut('-')
  (try first.to_int(), try (last else first).to_int())
}

const label_width = 18

fn label(first: Int, last: Int) -> Text {
  bits = if first == last { "{first}" } else { "{first}-{last}" }
  "  fraction {bits}".pad_end(label_width)
}

// `tas` in air.nc.
pub const air = """
  tas: float32, x 272
    Cells: 272. Missing: 0. Pairs of neighbors along x: 271.
    bit             information, less 0.034587267 for chance       share so far
    sign            never changes
    exponent 1-8    never changes
    fraction 1      never changes
    fraction 2      0.872889 ███████████████████████████████▌          38.4696%
    fraction 3      0.737281 ██████████████████████████▋               70.9627%
    fraction 4      0.423542 ███████████████▎                          89.6289%
    fraction 5      0.235323 ████████▌                                100.0000%
    fraction 6-7    no better than chance
    fraction 8      never changes
    fraction 9-15   no better than chance
    fraction 16     never changes
    fraction 17-23  no better than chance
  """

// The same, once it's rounded to 10 bits.
pub const rounded_air = """
  tas: float32, x 272
    Cells: 272. Missing: 0. Pairs of neighbors along x: 271.
    bit             information, less 0.034587267 for chance       share so far
    sign            never changes
    exponent 1-8    never changes
    fraction 1      never changes
    fraction 2      0.872889 ███████████████████████████████▌          38.4696%
    fraction 3      0.737281 ██████████████████████████▋               70.9627%
    fraction 4      0.423542 ███████████████▎                          89.6289%
    fraction 5      0.235323 ████████▌                                100.0000%
    fraction 6-10   no better than chance
    fraction 11-23  never changes
  """

// `sal` in sea.nc.
pub const salinity = """
  sal: float64, x 256
    Cells: 256. Missing: 0. Pairs of neighbors along x: 255.
    bit             information, less 0.040438898 for chance       share so far
    sign            never changes
    exponent 1-11   never changes
    fraction 1      0.828398 █████████████████████████████▉            37.0572%
    fraction 2      0.719589 ██████████████████████████                69.2469%
    fraction 3      0.417162 ███████████████▏                          87.9081%
    fraction 4      0.270308 █████████▊                               100.0000%
    fraction 5      never changes
    fraction 6-12   no better than chance
    fraction 13     never changes
    fraction 14-20  no better than chance
    fraction 21     never changes
    fraction 22-28  no better than chance
    fraction 29     never changes
    fraction 30-36  no better than chance
    fraction 37     never changes
    fraction 38-44  no better than chance
    fraction 45     never changes
    fraction 46-52  no better than chance
  """

// `ice` in sea.nc.
pub const sea_ice = """
  ice: float32, x 256
    Cells: 256. Missing: 40. Pairs of neighbors along x: 214.
    bit             information, less 0.043799763 for chance       share so far
    sign            never changes
    exponent 1-8    never changes
    fraction 1      0.811701 █████████████████████████████▎            42.3964%
    fraction 2      0.663423 ████████████████████████                  77.0480%
    fraction 3      0.312500 ███████████▍                              93.3704%
    fraction 4      0.126926 ████▋                                    100.0000%
    fraction 5-7    no better than chance
    fraction 8      never changes
    fraction 9-15   no better than chance
    fraction 16     never changes
    fraction 17-23  no better than chance
  """

// `tas` in rain.nc.
pub const tas = """
  tas: float32, x 256
    Cells: 256. Missing: 0. Pairs of neighbors along x: 255.
    bit             information, less 0.036757448 for chance       share so far
    sign            never changes
    exponent 1-8    never changes
    fraction 1      0.824383 █████████████████████████████▊            39.5789%
    fraction 2      0.671379 ████████████████████████▎                 71.8120%
    fraction 3      0.385650 ██████████████                            90.3271%
    fraction 4      0.184081 ██████▊                                   99.1649%
    fraction 5      no better than chance
    fraction 6      0.017392 ▊                                        100.0000%
    fraction 7      no better than chance
    fraction 8      never changes
    fraction 9-15   no better than chance
    fraction 16     never changes
    fraction 17-23  no better than chance
  """

// The same, once it's rounded to 4 bits.
pub const rounded_tas = """
  tas: float32, x 256
    Cells: 256. Missing: 0. Pairs of neighbors along x: 255.
    bit             information, less 0.036757448 for chance       share so far
    sign            never changes
    exponent 1-8    never changes
    fraction 1      0.846226 ██████████████████████████████▌           41.8370%
    fraction 2      0.688957 ████████████████████████▉                 75.8988%
    fraction 3      0.340449 ████████████▍                             92.7304%
    fraction 4      0.147039 █████▍                                   100.0000%
    fraction 5-23   never changes
  """

// `pr` in rain.nc and in ice.nc.
pub const pr = """
  pr: float32, x 256
    Cells: 256. Missing: 0. Pairs of neighbors along x: 255.
    bit             information, less 0.036757448 for chance       share so far
    sign            never changes
    exponent 1      0.501374 ██████████████████▏                        6.5319%
    exponent 2-5    never changes
    exponent 6      0.156679 █████▊                                     8.5732%
    exponent 7      0.191325 ███████                                   11.0658%
    exponent 8      never changes
    fraction 1      0.369625 █████████████▍                            15.8813%
    fraction 2      0.373284 █████████████▌                            20.7445%
    fraction 3      0.216420 ███████▉                                  23.5641%
    fraction 4      0.107942 ████                                      24.9703%
    fraction 5      0.225920 ████████▎                                 27.9137%
    fraction 6      0.343846 ████████████▌                             32.3933%
    fraction 7      0.430116 ███████████████▌                          37.9969%
    fraction 8      never changes
    fraction 9      0.252328 █████████▏                                41.2843%
    fraction 10     0.336792 ████████████▏                             45.6721%
    fraction 11     0.359558 █████████████                             50.3565%
    fraction 12     0.382543 █████████████▉                            55.3403%
    fraction 13     0.404793 ██████████████▋                           60.6140%
    fraction 14     0.303196 ███████████                               64.5641%
    fraction 15     0.425886 ███████████████▍                          70.1126%
    fraction 16     never changes
    fraction 17     0.384829 █████████████▉                            75.1262%
    fraction 18     0.364168 █████████████▏                            79.8706%
    fraction 19     0.465746 ████████████████▉                         85.9384%
    fraction 20     0.305211 ███████████                               89.9148%
    fraction 21     0.404793 ██████████████▋                           95.1885%
    fraction 22     0.188631 ██████▉                                   97.6460%
    fraction 23     0.180683 ██████▋                                  100.0000%
  """

// The same, once it's rounded to 4 bits.
pub const rounded_pr = """
  pr: float32, x 256
    Cells: 256. Missing: 0. Pairs of neighbors along x: 255.
    bit             information, less 0.036757448 for chance       share so far
    sign            never changes
    exponent 1      0.501374 ██████████████████▏                       24.1499%
    exponent 2-5    never changes
    exponent 6      0.156679 █████▊                                    31.6968%
    exponent 7      0.191325 ███████                                   40.9124%
    exponent 8      never changes
    fraction 1      0.369625 █████████████▍                            58.7163%
    fraction 2      0.373284 █████████████▌                            76.6965%
    fraction 3      0.234123 ████████▌                                 87.9736%
    fraction 4      0.249678 █████████                                100.0000%
    fraction 5-23   never changes
  """

// `ice` in ice.nc.
pub const ice = """
  ice: float64, x 256
    Cells: 256. Missing: 0. Pairs of neighbors along x: 255.
    bit             information, less 0.040438898 for chance       share so far
    sign            never changes
    exponent 1      0.343181 ████████████▍                              4.0421%
    exponent 2-11   never changes
    fraction 1      0.152998 █████▋                                     5.8442%
    fraction 2      0.152998 █████▋                                     7.6463%
    fraction 3      0.118993 ████▍                                      9.0479%
    fraction 4      0.118993 ████▍                                     10.4495%
    fraction 5      never changes
    fraction 6      0.125289 ████▋                                     11.9252%
    fraction 7      0.243159 ████████▉                                 14.7892%
    fraction 8      0.267460 █████████▊                                17.9396%
    fraction 9      0.069572 ██▋                                       18.7590%
    fraction 10     0.267460 █████████▊                                21.9093%
    fraction 11     0.279897 ██████████▏                               25.2061%
    fraction 12     0.267460 █████████▊                                28.3564%
    fraction 13     never changes
    fraction 14     0.162953 █████▉                                    30.2758%
    fraction 15     0.279897 ██████████▏                               33.5725%
    fraction 16     0.243159 ████████▉                                 36.4366%
    fraction 17     0.245996 ████████▉                                 39.3341%
    fraction 18     0.152998 █████▋                                    41.1362%
    fraction 19     0.106921 ███▉                                      42.3956%
    fraction 20     0.230442 ████████▍                                 45.1098%
    fraction 21     never changes
    fraction 22     0.329944 ████████████                              48.9961%
    fraction 23     0.230442 ████████▍                                 51.7104%
    fraction 24     0.106921 ███▉                                      52.9698%
    fraction 25     0.230442 ████████▍                                 55.6840%
    fraction 26     0.279897 ██████████▏                               58.9808%
    fraction 27     0.087152 ███▎                                      60.0073%
    fraction 28     0.026409 █                                         60.3184%
    fraction 29     never changes
    fraction 30     0.168456 ██████▏                                   62.3026%
    fraction 31     0.026409 █                                         62.6136%
    fraction 32     0.162953 █████▉                                    64.5330%
    fraction 33     0.257562 █████████▍                                67.5667%
    fraction 34     0.329944 ████████████                              71.4530%
    fraction 35     0.026409 █                                         71.7640%
    fraction 36     0.152998 █████▋                                    73.5661%
    fraction 37     never changes
    fraction 38     0.177002 ██████▍                                   75.6510%
    fraction 39     0.069572 ██▋                                       76.4704%
    fraction 40     0.267460 █████████▊                                79.6207%
    fraction 41     0.336805 ████████████▏                             83.5878%
    fraction 42     0.210034 ███████▋                                  86.0617%
    fraction 43     0.177002 ██████▍                                   88.1465%
    fraction 44     0.162953 █████▉                                    90.0659%
    fraction 45     never changes
    fraction 46     0.106921 ███▉                                      91.3253%
    fraction 47     0.329944 ████████████                              95.2115%
    fraction 48     0.190765 ██████▉                                   97.4585%
    fraction 49     0.026409 █                                         97.7695%
    fraction 50     0.026409 █                                         98.0806%
    fraction 51     0.162953 █████▉                                   100.0000%
    fraction 52     never changes
  """

// `p` in odd_cells.nc.
pub const odd_cells = """
  p: float32, station 5120
    Cells: 5,120. Missing: 0. Pairs of neighbors along station: 5,119.
    bit             information, less 0.001831051 for chance       share so far
    sign            never changes
    exponent 1      0.000076 ▏                                         25.0000%
    exponent 2-4    never changes
    exponent 5      0.000076 ▏                                         50.0000%
    exponent 6-8    never changes
    fraction 1      never changes
    fraction 2      0.000076 ▏                                         75.0000%
    fraction 3      0.000076 ▏                                        100.0000%
    fraction 4      never changes
    fraction 5-7    no better than chance
    fraction 8      never changes
    fraction 9-15   no better than chance
    fraction 16     never changes
    fraction 17-23  no better than chance
  """

// `enough` in hundred_pairs.nc.
pub const hundred_pairs = """
  enough: float32, x 256
    Cells: 256. Missing: 155. Pairs of neighbors along x: 100.
    bit             information, less 0.093731493 for chance       share so far
    sign            never changes
    exponent 1-8    never changes
    fraction 1      0.764545 ███████████████████████████▋              44.5780%
    fraction 2      0.577743 ████████████████████▉                     78.2642%
    fraction 3      0.302409 ███████████                               95.8967%
    fraction 4      0.070374 ██▋                                      100.0000%
    fraction 5-7    no better than chance
    fraction 8      never changes
    fraction 9-15   no better than chance
    fraction 16     never changes
    fraction 17-23  no better than chance
  """

// `t` in stations.nc, along time.
pub const stations = """
  t: float32, time 64 × station 4
    Cells: 256. Missing: 3. Pairs of neighbors along time: 248.
    bit             information, less 0.037794957 for chance       share so far
    sign            never changes
    exponent 1-8    never changes
    fraction 1      0.797414 ████████████████████████████▊             38.9550%
    fraction 2      0.609146 ██████████████████████                    68.7129%
    fraction 3      0.472085 █████████████████                         91.7751%
    fraction 4      0.168364 ██████▏                                  100.0000%
    fraction 5-7    no better than chance
    fraction 8      never changes
    fraction 9-15   no better than chance
    fraction 16     never changes
    fraction 17-23  no better than chance
  """

// The same, once it's rounded to 4 bits.
pub const rounded_stations = """
  t: float32, time 64 × station 4
    Cells: 256. Missing: 3. Pairs of neighbors along time: 248.
    bit             information, less 0.037794957 for chance       share so far
    sign            never changes
    exponent 1-8    never changes
    fraction 1      0.819032 █████████████████████████████▌            38.9799%
    fraction 2      0.632475 ██████████████████████▉                   69.0812%
    fraction 3      0.490986 █████████████████▊                        92.4486%
    fraction 4      0.158666 █████▊                                   100.0000%
    fraction 5-23   never changes
  """
