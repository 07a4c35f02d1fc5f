// --errors reports how far values move, and --max-error limits that.
import server/scenarios { read_file_bytes, run_command }
import ../main { charts_with, checksum_of, refusal, with_input }
import ../netcdf { Value }
import ../samples { climate_file, mixed_file }
import ./inputs { air_file, file_of, sea_file }
import ./rows { cut_after }

test "--errors reports how far the values move" with scenarios {
  with_input(air_file, () => {
    expect charts_with("--errors") == """
      {cut_after(5, rows.air)}
        Keeps 5 of 23 fraction bits, the fewest that reach 99% of the information.
        Cells moved: 272. Largest error: 2.00e+00. Largest relative error: 0.9853%.

      """
  })
}

test "--errors adds a line to each chart that has a width, and changes no file" with scenarios {
  with_input(climate_file(), () => {
    plain = charts_with("--keep sea=all")
    written = [checksum_of("out.nc"), checksum_of("packed")]
    lines = charts_with("--keep sea=all --errors").split('\n').list()
    expect [checksum_of("out.nc"), checksum_of("packed")] == written
    expect lines.filter(line => not line.starts_with("  Cells moved: ")).join("\n") == plain
    for i in 1..lines.size {
      expect lines[i].starts_with("  Cells moved: ") == lines[i - 1].starts_with("  Keeps ")
    }
  })
}

test "every bound is met, and the rounded file needs just those bits" with scenarios {
  with_input(air_file, () => {
    expect charts_with("--max-error tas=0.1 --max-error tas=1%") == """
      {cut_after(10, rows.air)}
        Keeps 10 of 23 fraction bits, raised from 5 to stay within --max-error.
        Cells moved: 272. Largest error: 6.23e-02. Largest relative error: 0.0311%.

      """
    expect run_command("measure out.nc --keep tas=0 --max-error tas=0").stdout == """
      {cut_after(10, rows.rounded_air)}
        Keeps 10 of 23 fraction bits, raised from 0 to stay within --max-error.
        Cells moved: 0. Largest error: 0.00e+00. Largest relative error: 0.0000%.

      """
  })
}

test "a bound on every variable leaves the exact ones as they are" with scenarios {
  with_input(sea_file, () => {
    expect charts_with("--max-error 2% --max-error sal=1e-2") == """
      x: float32, x 256
        Left exact, since it describes the grid.

      {cut_after(9, rows.salinity)}
        Keeps 9 of 52 fraction bits, raised from 4 to stay within --max-error.
        Cells moved: 256. Largest error: 7.81e-03. Largest relative error: 0.0846%.

      {cut_after(5, rows.sea_ice)}
        Keeps 5 of 23 fraction bits, raised from 4 to stay within --max-error.
        Cells moved: 216. Largest error: 4.95e-01. Largest relative error: 1.3474%.

      flat: float32, x 256
        Cells: 256. Missing: 0. Pairs of neighbors along x: 255.
        Left exact, since it never changes.

      """
  })
}

test "a cell in no pair counts, and an error may equal its bound" with scenarios {
  fill: List<(Text, Value)> = [("_FillValue", :floats([1000.0]))]
  numbers = List.filled(10, 40.25) + List.filled(11, 48.25) + [1000.0, 600.25, 1000.0]
  rounded = List.filled(10, 40.0) + List.filled(11, 48.0) + [1000.0, 608.0, 1000.0]
  with_input(file_of("h", numbers, fill), () => {
    expect charts_with("--keep h=2 --max-error h=7.75") == """
      h: float32, x 24
        Cells: 24. Missing: 2. Pairs of neighbors along x: 20.
        bit             information, less 0.468657464 for chance       share so far
        sign            never changes
        exponent 1-8    never changes
        fraction 1      0.289619 ██████████▌                               50.0000%
        fraction 2      0.289619 ██████████▌                              100.0000%
        fraction 3-4    never changes
        ─────────── cut ───────────────────────────────────────────────────────────
        fraction 5-23   never changes
        Keeps 4 of 23 fraction bits, raised from 2 to stay within --max-error.
        Cells moved: 22. Largest error: 7.75e+00. Largest relative error: 1.2912%.

      """
    expect read_file_bytes("out.nc") == file_of("h", rounded, fill)
  })
}

test "a width meets a bound if its cells stay exact, though a wider one wouldn't" with scenarios {
  file =
    file_of("w", List.filled(12, 32.0) + List.filled(12, 45.0), [("_FillValue", :floats([48.0]))])
  with_input(file, () => {
    expect charts_with("--keep w=0 --max-error w=0.5") == """
      w: float32, x 24
        Cells: 24. Missing: 0. Pairs of neighbors along x: 23.
        bit             information, less 0.407528230 for chance       share so far
        sign            never changes
        exponent 1-8    never changes
        fraction 1      never changes
        ─────────── cut ───────────────────────────────────────────────────────────
        fraction 2      0.375203 █████████████▋                            33.3333%
        fraction 3      0.375203 █████████████▋                            66.6666%
        fraction 4      never changes
        fraction 5      0.375203 █████████████▋                           100.0000%
        fraction 6-23   never changes
        Keeps 1 of 23 fraction bits, raised from 0 to stay within --max-error.
        Cells moved: 0. Largest error: 0.00e+00. Largest relative error: 0.0000%.

      """
    expect read_file_bytes("out.nc") == file
  })
}

test "a bound that's already met only turns on the errors, for the whole file" with scenarios {
  bound = each("100%", "air=1", "time=0")
  with_input(climate_file(), () => {
    expect charts_with("--keep rain=9 --max-error {bound}") == charts_with("--keep rain=9 --errors")
  })
}

test "a wrong bound is refused, and nothing is written" with scenarios {
  command = each("measure in.nc", "round in.nc out", "pack in.nc out")
  with_input(mixed_file(), () => {
    for bound in ["0.5", "a=-1", "a=inf", "a=101%"] {
      refused = run_command("{command} --max-error {bound}")
      expect refused.exit_code == 2 and refused.stdout == ""
      expect refused.stderr.contains("--max-error")
    }

    for name in ["tas", "flag"] {
      expect run_command("{command} --max-error {name}=1%")
        == refusal(2, "--max-error: the file has no float variable {name}")
    }

    expect read_file_bytes("out") is none
  })
}
