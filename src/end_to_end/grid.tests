// The variables that describe the grid are left exact.
import server/scenarios { run_command }
import ../main { expect_written, with_input }
import ../samples { Sample, netcdf_file }

test "coordinates that only their units give away are left exact" with scenarios {
  units: List<(Text, Text)> = [
    ("lat", "degrees_north"),
    ("lon", " degreeE "),
    ("when", "days since 1850-01-01"),
    ("wind", "degrees"),
    ("age", "days"),
  ]
  samples = units.map(((name, text)) => Sample {
    name,
    dimensions: [0],
    numbers: [40.25, 41.25, 42.25, 43.25],
    attributes: [("units", :text(text))],
  })

  others = """
    lon: float32, ncol 4
      Left exact, since it describes the grid.

    when: float32, ncol 4
      Left exact, since it describes the grid.

    wind: float32, ncol 4
      Cells: 4. Missing: 0. Pairs of neighbors along ncol: 3.
      Left exact, since that's too few pairs to tell information from noise.

    age: float32, ncol 4
      Cells: 4. Missing: 0. Pairs of neighbors along ncol: 3.
      Left exact, since that's too few pairs to tell information from noise.

    """
  with_input(netcdf_file([("ncol", 4)], samples), () => {
    expect run_command("measure in.nc").stdout
      == "lat: float32, ncol 4\n  Left exact, since it describes the grid.\n\n{others}"
    expect run_command("measure in.nc --keep lat=3").stdout == """
      lat: float32, ncol 4
        Cells: 4. Missing: 0. Pairs of neighbors along ncol: 3.
        bit             information, less 1.000000000 for chance       share so far
        sign            never changes
        exponent 1-8    never changes
        fraction 1-3    never changes
        ─────────── cut ───────────────────────────────────────────────────────────
        fraction 4-5    no better than chance
        fraction 6-23   never changes
        Keeps 3 of 23 fraction bits, as --keep asks.

      {others}
      """
  })
}

test "the columns of an unstructured grid don't move" with scenarios {
  (units, first): (Text, F64) = each(("degrees_north", -90.0), ("days since 1850-01-01", 60_000.0))
  numbers = List.filled_by(48_602, i => first + 0.0037 * F64(i))
  column = Sample { name: "a", dimensions: [0], numbers, attributes: [("units", :text(units))] }
  file = netcdf_file([("ncol", numbers.size)], [column])
  with_input(file, () => { expect_written(file) })
}
