// A variable with too little evidence is left exact.
import random
import server/scenarios { read_file_bytes, run_command }
import ../main { charts_with, expect_written, with_input }
import ../samples { Sample, netcdf_file }
import ./inputs {
  faint_file, file_of, hundred_pairs_file, levels_file, odd_cells_file, repeated_file,
}
import ./rows { cut_after }

test "a cut takes 100 pairs" with scenarios {
  with_input(hundred_pairs_file, () => {
    expect charts_with("") == """
      under: float32, x 256
        Cells: 256. Missing: 156. Pairs of neighbors along x: 99.
        Left exact, since that's too few pairs to tell information from noise.

      {cut_after(4, rows.hundred_pairs)}
        Keeps 4 of 23 fraction bits, the fewest that reach 99% of the information.

      """
  })
}

test "a short variable has too few pairs, even if they're smooth or equal" with scenarios {
  with_input(levels_file, () => {
    expect charts_with("") == """
      dz: float32, level 24
        Cells: 24. Missing: 0. Pairs of neighbors along level: 23.
        Left exact, since that's too few pairs to tell information from noise.

      gauge: float32, level 24
        Cells: 24. Missing: 11. Pairs of neighbors along level: 1.
        Left exact, since that's too few pairs to tell information from noise.

      """
    expect read_file_bytes("out.nc") == levels_file
  })
}

test "a cut takes a bit with 0.05 of information" with scenarios {
  with_input(faint_file, () => {
    expect charts_with("") == """
      under: float32, x 256
        Cells: 256. Missing: 0. Pairs of neighbors along x: 255.
        Left exact, since no bit holds enough information.

      enough: float32, x 256
        Cells: 256. Missing: 0. Pairs of neighbors along x: 255.
        bit             information, less 0.036757448 for chance       share so far
        sign            never changes
        exponent 1-8    never changes
        fraction 1      0.050377 █▉                                       100.0000%
        ─────────── cut ───────────────────────────────────────────────────────────
        fraction 2-7    no better than chance
        fraction 8      never changes
        fraction 9-15   no better than chance
        fraction 16     never changes
        fraction 17-23  no better than chance
        Keeps 1 of 23 fraction bits, the fewest that reach 99% of the information.

      """
  })
}

test "two odd cells don't decide a cut, and --keep still charts them" with scenarios {
  with_input(odd_cells_file, () => {
    expect charts_with(each("", "--share 0 --max-bits 4 --errors")) == """
      p: float32, station 5120
        Cells: 5,120. Missing: 0. Pairs of neighbors along station: 5,119.
        Left exact, since no bit holds enough information.

      """
    expect read_file_bytes("out.nc") == odd_cells_file
    expect charts_with("--keep p=7 --errors") == """
      {cut_after(7, rows.odd_cells)}
        Keeps 7 of 23 fraction bits, as --keep asks.
        Cells moved: 5,118. Largest error: 2.00e+00. Largest relative error: 0.2775%.

      """
  })
}

test "noise that's repeated in each step is left exact" with scenarios {
  with_input(repeated_file, () => {
    expect charts_with("") == """
      height: float32, time 4 × station 1024
        Cells: 4,096. Missing: 0. Pairs of neighbors along station: 4,092.
        Left exact, since no bit holds enough information.

      """
    expect read_file_bytes("out.nc") == repeated_file
  })
}

test "noise is left exact, and --keep still charts it" with scenarios {
  var rng = random.new(1)
  numbers = List.filled_by(1025, _ => {
    bits = 0x4347_0000 + (rng.below(2) << 16) + (rng.below(128) << 8) + rng.below(128)
    F64(F32.from_bits(u32(bits)))
  })

  file = netcdf_file([("station", 1025)], [Sample { name: "tas", dimensions: [0], numbers }])
  with_input(file, () => {
    expect run_command("round in.nc out.nc").stdout == """
      tas: float32, station 1025
        Cells: 1,025. Missing: 0. Pairs of neighbors along station: 1,024.
        Left exact, since no bit does better than chance.

      """
    expect_written(file)
    expect run_command("measure out.nc --keep tas=7").stdout == """
      tas: float32, station 1025
        Cells: 1,025. Missing: 0. Pairs of neighbors along station: 1,024.
        bit             information, less 0.009153466 for chance       share so far
        sign            never changes
        exponent 1-8    never changes
        fraction 1-3    never changes
        fraction 4-7    no better than chance
        ─────────── cut ───────────────────────────────────────────────────────────
        fraction 8      never changes
        fraction 9-15   no better than chance
        fraction 16     never changes
        fraction 17-23  no better than chance
        Keeps 7 of 23 fraction bits, as --keep asks.

      """
  })
}

test "a constant with one odd cell is left exact, at any share" with scenarios {
  share = each("0", "99%", "1")
  numbers = List.filled_by(1025, i => if i == 512 { 201.0 } else { 200.2 })
  file = file_of("t", numbers)
  with_input(file, () => {
    expect run_command("measure in.nc --share {share}").stdout == """
      t: float32, x 1025
        Cells: 1,025. Missing: 0. Pairs of neighbors along x: 1,024.
        Left exact, since no bit does better than chance.

      """
    expect_written(file, "--share {share}")
  })
}
