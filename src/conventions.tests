import ./netcdf { Value, read_header }
import ./samples { Sample, netcdf_file }

fn missing_among(numbers: [F64], attributes: [(Text, Value)], precision: Precision) -> List<F64> {
  variable = Variable {
    name: "a",
    dimensions: [],
    attributes: Map.of_pairs(attributes),
    has_records: false,
    field: none,
  }

  missing = missing_cells(variable, precision)
  numbers.filter(number => missing.has(precision.cell(number)))
}

test "each way of marking a missing cell" {
  precision = each(Precision.all)
  numbers = [-999.0, -1.0, 0.0, 100.0, 1e20, 9.969209968386869e36]
  (attributes, expected): (List<(Text, Value)>, List<F64>) = each(
    ([], [numbers[5]]),
    ([("_FillValue", :numbers([1e20]))], [1e20]),
    ([("_FillValue", :numbers([F64.nan()]))], []),
    ([("missing_value", :numbers([-999.0, -1.0]))], [-999.0, -1.0, numbers[5]]),
    ([("missing_value", :text("-999"))], [-999.0, numbers[5]]),
    ([("missing_value", :text("1.e+20f"))], [1e20, numbers[5]]),
    ([("missing_value", :text("-999, -1"))], [-999.0, -1.0, numbers[5]]),
    ([("valid_min", :numbers([0.0]))], [-999.0, -1.0, numbers[5]]),
    ([("valid_min", :numbers([F64.nan()]))], [numbers[5]]),
    ([("valid_max", :numbers([100.0]))], [1e20, numbers[5]]),
    ([("valid_range", :numbers([-1.0, 100.0]))], [-999.0, 1e20, numbers[5]]),
    ([("valid_range", :text("-1, 100"))], [-999.0, 1e20, numbers[5]]),
    ([("valid_range", :numbers([0.0, F64.nan()]))], [-999.0, -1.0, numbers[5]]),
  )

  expect missing_among(numbers, attributes, precision) == expected
}

test "coordinates, and the variables that attributes point to, are the grid" {
  attributes: List<(Text, Value)> = [
    ("coordinates", :text("lat  height")),
    ("cell_measures", :text("area: size")),
  ]
  samples = ["x", "lat", "height", "size", "area", "tas"].map(name => Sample {
    name,
    dimensions: [0],
    numbers: [1.0],
    attributes,
  })

  file = netcdf_file([("x", 1)], samples)
  grid = grid_names(read_header(file, file.size))
  expect samples.filter(sample => not grid.has(sample.name)).map(sample => sample.name)
    == ["area", "tas"]
}
