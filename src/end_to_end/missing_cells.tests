// A missing cell keeps every bit, and isn't evidence.
import server/scenarios { run_command }
import ../floats { Precision }
import ../main { expect_written, plain_rounded, with_input }
import ../netcdf { Value }
import ../samples { Sample, netcdf_file, signal_and_noise }

test "a float marker marks its own value and its decimal, but not the next double" with scenarios {
  (own, next) = (F64(F32(44.8)), F64.from_bits(0x4046_6666_6666_6667))
  sst = Sample {
    name: "sst",
    dimensions: [0],
    numbers: [10.0, 11.0, 44.8, 44.8, 12.0, own, 13.0, next, 14.0],
    precision: :float64,
    attributes: [("missing_value", :floats([44.8]))],
  }

  rounded = Sample { ..sst, numbers: [10.0, 12.0, 44.8, 44.8, 12.0, own, 12.0, 48.0, 14.0] }
  heading = "sst: float64, x 9\n  Cells: 9. Missing: 3. Pairs of neighbors along x: 3.\n"
  with_input(netcdf_file([("x", 9)], [sst]), () => {
    chart = run_command("round in.nc out.nc --keep sst=2").stdout
    expect chart.starts_with(heading)
    expect chart.ends_with("  Keeps 2 of 52 fraction bits, as --keep asks.\n")
    expect run_command("measure out.nc").stdout
      == "{heading}  Left exact, since that's too few pairs to tell information from noise.\n"
    expect_written(netcdf_file([("x", 9)], [rounded]), "--keep sst=2")
  })
}

// Expects a sea with 4 real bits to be cut there, and its 6,000 cells of land to be left alone.
fn expect_land_left_out(
  land: F64,
  precision: Precision,
  attributes: [(Text, Value)],
  of_file: [(Text, Value)] = [],
) {
  var numbers = signal_and_noise(20_000, 4).map(number => precision.number(precision.cell(number)))
  numbers[7000..13_000].fill(land)
  sst = Sample { name: "sst", dimensions: [0], numbers, precision, attributes }
  rounded = Sample {
    ..sst,
    numbers: numbers.map(n => if n == land { n } else { plain_rounded(n, 4) }),
  }

  with_input(netcdf_file([("x", 20_000)], [sst], attributes: of_file), () => {
    chart = run_command("measure in.nc").stdout
    expect chart.contains("Missing: 6,000.") and chart.contains("Keeps 4 of")
    expect_written(netcdf_file([("x", 20_000)], [rounded], attributes: of_file))
  })
}

test "a double's land of -999.9 is marked by the float -999.9" with scenarios {
  attribute: Text = each("missing_value", "_FillValue")
  expect_land_left_out(-999.9, :float64, [(attribute, :floats([-999.9]))])
}

test "land is marked by the file's own missing_value" with scenarios {
  (land, precision): (F64, Precision) = each((-9999.0, :float32), (-999.9, :float64))
  expect_land_left_out(land, precision, [], of_file: [("missing_value", :floats([F32(land)]))])
}

test "a missing_value of a variable's own replaces the file's, and a _FillValue doesn't"
    with scenarios {
  bare = Sample { name: "bare", dimensions: [0], numbers: [10.0, 11.0, 1000.0, 12.0, 13.0, 14.0] }
  samples = [
    bare,
    Sample { ..bare, name: "own", attributes: [("missing_value", :floats([14.0]))] },
    Sample { ..bare, name: "filled", attributes: [("_FillValue", :floats([14.0]))] },
  ]

  file = netcdf_file([("x", 6)], samples, attributes: [("missing_value", :floats([1000.0]))])
  with_input(file, () => {
    expect run_command("measure in.nc").stdout == """
      bare: float32, x 6
        Cells: 6. Missing: 1. Pairs of neighbors along x: 3.
        Left exact, since that's too few pairs to tell information from noise.

      own: float32, x 6
        Cells: 6. Missing: 1. Pairs of neighbors along x: 4.
        Left exact, since that's too few pairs to tell information from noise.

      filled: float32, x 6
        Cells: 6. Missing: 2. Pairs of neighbors along x: 2.
        Left exact, since that's too few pairs to tell information from noise.

      """
  })
}
