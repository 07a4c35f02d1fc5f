// --max-bits lowers each cut that's over it.
import server/scenarios { read_file_bytes, run_command }
import ../main { charts_with, checksum_of, expect_written, plain_rounded, with_input }
import ../samples { Sample, climate_file, netcdf_file, signal_and_noise }
import ./inputs { air_file, file_of, ice_file, rain_file, stations_file, wave_file }
import ./rows { cut_after }

test "--max-bits lowers the variable that's over it" with scenarios {
  with_input(rain_file, () => {
    expect charts_with("--max-bits 10") == """
      {cut_after(4, rows.tas)}
        Keeps 4 of 23 fraction bits, the fewest that reach 99% of the information.

      {cut_after(10, rows.pr)}
        Keeps 10 of 23 fraction bits, lowered from 23 by --max-bits.

      """
  })
}

test "the last ceiling counts, and the errors are of what's written under it" with scenarios {
  with_input(rain_file, () => {
    expect charts_with("--max-bits 2 --max-bits 4 --errors") == """
      {cut_after(4, rows.tas)}
        Keeps 4 of 23 fraction bits, the fewest that reach 99% of the information.
        Cells moved: 256. Largest error: 3.98e+00. Largest relative error: 2.8283%.

      {cut_after(4, rows.pr)}
        Keeps 4 of 23 fraction bits, lowered from 23 by --max-bits.
        Cells moved: 71. Largest error: 8.65e-01. Largest relative error: 2.0051%.

      """
    expect run_command("measure out.nc --keep tas=4 --keep pr=4 --errors").stdout == """
      {cut_after(4, rows.rounded_tas)}
        Keeps 4 of 23 fraction bits, as --keep asks.
        Cells moved: 0. Largest error: 0.00e+00. Largest relative error: 0.0000%.

      {cut_after(4, rows.rounded_pr)}
        Keeps 4 of 23 fraction bits, as --keep asks.
        Cells moved: 0. Largest error: 0.00e+00. Largest relative error: 0.0000%.

      """
  })
}

test "a ceiling that's too high for a float still lowers a double" with scenarios {
  with_input(ice_file, () => {
    expect charts_with("--share 1 --max-bits 30") == """
      {cut_after(23, rows.pr)}
        Keeps 23 of 23 fraction bits, the fewest that reach 100% of the information.

      {cut_after(30, rows.ice)}
        Keeps 30 of 52 fraction bits, lowered from 51 by --max-bits.

      """
  })
}

test "a lowered variable is written as --keep would write it" with scenarios {
  bits = each(0, 2)
  with_input(climate_file(), () => {
    expect charts_with("--max-bits {bits}").count("by --max-bits.") == 4
    written = [checksum_of("out.nc"), checksum_of("packed")]
    _ = charts_with("--keep air={bits} --keep sea={bits} --keep rain={bits} --keep deep={bits}")
    expect [checksum_of("out.nc"), checksum_of("packed")] == written
  })
}

test "--keep makes an exception to the ceiling, in either order" with scenarios {
  options = each("--keep pr=12 --max-bits 0", "--max-bits 0 --keep pr=12")
  with_input(rain_file, () => {
    expect charts_with(options) == """
      {cut_after(0, rows.tas)}
        Keeps 0 of 23 fraction bits, lowered from 4 by --max-bits.

      {cut_after(12, rows.pr)}
        Keeps 12 of 23 fraction bits, as --keep asks.

      """
  })
}

test "--keep can give a variable all its bits under a ceiling" with scenarios {
  with_input(ice_file, () => {
    expect charts_with("--max-bits 8 --keep ice=all") == """
      {cut_after(8, rows.pr)}
        Keeps 8 of 23 fraction bits, lowered from 23 by --max-bits.

      {cut_after(52, rows.ice)}
        Keeps 52 of 52 fraction bits, as --keep asks.

      """
  })
}

test "the grid, a constant and noise stay exact under a ceiling" with scenarios {
  grid = Sample { name: "x", dimensions: [0], numbers: signal_and_noise(2000, 5) }
  file = netcdf_file(
    [("x", 2000)],
    [
      grid,
      Sample { ..grid, name: "flat", numbers: List.filled(2000, 273.15) },
      Sample { ..grid, name: "noise", numbers: signal_and_noise(2000, 0) },
      Sample { name: "scalar", dimensions: [], numbers: [0.1] },
    ],
  )

  with_input(file, () => {
    expect charts_with("") == charts_with("--max-bits 0")
    expect read_file_bytes("out.nc") == file
  })
}

test "a bound is met even if that takes a variable over the ceiling" with scenarios {
  (ceiling, bound, why): (Int, Text, Text) = each(
    (3, "tas=100", "3 of 23 fraction bits, lowered from 5 by --max-bits"),
    (3, "tas=4", "4 of 23 fraction bits, raised from 3 to stay within --max-error"),
    (3, "tas=0.1", "10 of 23 fraction bits, raised from 3 to stay within --max-error"),
    (7, "tas=0.1", "10 of 23 fraction bits, raised from 5 to stay within --max-error"),
  )

  with_input(air_file, () => {
    expect charts_with("--max-bits {ceiling} --max-error {bound}").contains("  Keeps {why}.\n")
    written = checksum_of("out.nc")
    _ = charts_with("--keep tas={why.cut(' ').0}")
    expect checksum_of("out.nc") == written
  })
}

test "a chart that a bound takes over the ceiling is raised from the ceiling" with scenarios {
  with_input(stations_file, () => {
    expect charts_with("--along time --max-bits 2 --max-error t=0.3") == """
      station: float32, station 4
        Left exact, since it describes the grid.

      {cut_after(8, rows.stations)}
        Keeps 8 of 23 fraction bits, raised from 2 to stay within --max-error.
        Cells moved: 253. Largest error: 2.50e-01. Largest relative error: 0.1716%.

      """
  })
}

test "a ceiling rounds codes and an unmarked fill, unless --keep spares them" with scenarios {
  var numbers = List.filled_by(2000, i => F64(1000 + i / 20))
  numbers[..500].fill(-999.9)
  with_input(file_of("a", numbers), () => {
    expect_written(file_of("a", numbers.map(n => plain_rounded(F64(F32(n)), 7))), "--max-bits 7")
    expect_written(file_of("a", numbers), "--max-bits 7 --keep a=all")
  })
}

test "a ceiling is in digits up to 52, and any other is refused with nothing written"
    with scenarios {
  command = each("measure in.nc", "round in.nc out", "pack in.nc out")
  with_input(wave_file(), () => {
    for bits in [
      "53", "all", "pr=4", "-1", "-0", "+4", "4.0", "1e1", "1_0", "0x4", "18446744073709551620",
    ] {
      refused = run_command("{command} --max-bits {bits}")
      expect refused.exit_code == 2 and refused.stdout == ""
      expect refused.stderr.contains("--max-bits")
    }

    expect read_file_bytes("out") is none
    expect run_command("{command} --max-bits 52") == run_command(command)
    expect run_command("{command} --max-bits 04").stdout.contains("Keeps 4 of 23")
  })
}
