import ./netcdf { Value }
import ./samples { Sample, header_of, netcdf_file }

fn missing_among(numbers: [F64], attributes: [(Text, Value)], precision: Precision) -> List<F64> {
  missing = missing_cells(Map.of_pairs(attributes), Map(), precision)
  numbers.filter(number => missing.has(precision.cell(number)))
}

test "each way of marking a missing cell" {
  precision = each(Precision.all)
  numbers = [-999.0, -1.0, 0.0, 100.0, 1e20, 9.969209968386869e36]
  (attributes, expected): (List<(Text, Value)>, List<F64>) = each(
    ([], [numbers[5]]),
    ([("_FillValue", :numbers([1e20]))], [1e20]),
    ([("_FillValue", :numbers([F64.nan()]))], []),
    ([("missing_value", :numbers([-999.0, -1.0]))], [-999.0, -1.0, numbers[5]]),
    ([("missing_value", :floats([-999.0, -1.0]))], [-999.0, -1.0, numbers[5]]),
    ([("missing_value", :text("-999"))], [-999.0, numbers[5]]),
    ([("missing_value", :text("1.e+20f"))], [1e20, numbers[5]]),
    ([("missing_value", :text("-999, -1"))], [-999.0, -1.0, numbers[5]]),
    ([("valid_min", :numbers([0.0]))], [-999.0, -1.0, numbers[5]]),
    ([("valid_min", :numbers([F64.nan()]))], [numbers[5]]),
    ([("valid_max", :numbers([100.0]))], [1e20, numbers[5]]),
    ([("valid_range", :numbers([-1.0, 100.0]))], [-999.0, 1e20, numbers[5]]),
    ([("valid_range", :floats([-1.0, 100.0]))], [-999.0, 1e20, numbers[5]]),
    ([("valid_range", :text("-1, 100"))], [-999.0, 1e20, numbers[5]]),
    ([("valid_range", :numbers([0.0, F64.nan()]))], [-999.0, -1.0, numbers[5]]),
  )

  expect missing_among(numbers, attributes, precision) == expected
}

// The ways in which people and programs write a whole number.
type Spelling = plain | with_point | with_exponent | cdl_float | cdl_double | fortran

fn Spelling.spell(self, number: i16?) -> Text {
  whole = number else return "NaN"
  match self {
    :plain => "{whole}"
    :with_point => "{whole}."
    :with_exponent => "{whole}0E-01"
    :cdl_float => "{whole}.e+00f"
    :cdl_double => "{whole}.0d"
    :fortran => "{whole}.0D+00"
  }
}

// With no spelling, the attribute holds numbers. None stands for NaN.
fn attribute_of(numbers: [i16?], spelling: Spelling?, separator: Str) -> Value {
  if spelling is some(how) {
    return :text(numbers.map(number => how.spell(number)).join(separator))
  }

  :numbers(numbers.map(number => number.map(whole => F64(whole)) else F64.nan()))
}

test "however they're written, the markers and the range say just which cells are missing" (
  markers: List<i16?>,
  low: i16?,
  high: i16?,
  spelling: Spelling?,
  precision: Precision,
) {
  separator = each(" ", ",", ", ")
  attributes: List<(Text, Value)> = [
    ("missing_value", attribute_of(markers, spelling, separator)),
    ("valid_range", attribute_of([low, high], spelling, separator)),
  ]

  stated = (markers + [low, high]).filter_map(number => number.map(whole => Int(whole)))
  cells = stated.flat_map(number => [number - 1, number, number + 1])
  expected = cells.filter(
    cell => markers.any(marker => marker is some(m) and m == cell)
      or (low is some(least) and cell < least)
      or (high is some(most) and cell > most)
  )
  expect missing_among(cells.map(cell => F64(cell)), attributes, precision)
    == expected.map(cell => F64(cell))
}

// The float that a decimal is read as, the double that it's read as, and the cells beside each.
fn cells_around(decimal: Str, precision: Precision) -> (F32, F64, List<F64>) {
  (some(float), some(double)) = (decimal.to_f32(), decimal.to_float()) else panic("not a number")
  step = u64(1) << (64 - precision.bits())
  cells = [precision.cell(F64(float)), precision.cell(double)].flat_map(cell => [
    cell - step,
    cell,
    cell + step,
  ])
  (float, double, cells.map(cell => precision.number(cell)).filter(number => number.is_finite()))
}

// The decimal has to be the shortest for its float.
fn expect_marks_of(decimal: Str, precision: Precision) {
  (float, double, cells) = cells_around(decimal, precision)
  attribute: Text = each("missing_value", "_FillValue")
  expect missing_among(cells, [(attribute, :floats([F32.nan(), 0.0, float]))], precision)
    == cells.filter(cell => cell == F64(float) or cell == double or cell == 0.0)

  // Any other kind of marker has just one value, and a limit is the float's own.
  nearest = precision.number(precision.cell(double))
  for value in [Value.text("{decimal}f"), :numbers([double])] {
    expect missing_among(cells, [(attribute, value)], precision)
      == cells.filter(cell => cell == nearest)
  }

  expect missing_among(cells, [(attribute, :numbers([F64(float)]))], precision)
    == cells.filter(cell => cell == F64(float))
  ends: List<(Text, Value)> = [("valid_min", :floats([float])), ("valid_max", :floats([float]))]
  for limits in [ends, [("valid_range", :floats([float, float]))]] {
    expect missing_among(cells, limits, precision) == cells.filter(cell => cell != F64(float))
  }
}

// No two decimals of up to six digits have the same float, so each is the shortest for its own.
type Digits = Int where 1 <= it <= 999_999
type Exponent = Int where -37 <= it <= 32

test "a float marker marks its own value and its shortest decimal's, and no other" (
  digits: Digits,
  exponent: Exponent,
  is_negative: Bool,
  precision: Precision,
) {
  expect_marks_of("{if is_negative { "-" } else { "" }}{digits}e{exponent}", precision)
}

test "so does one whose shortest decimal is hard to find" {
  decimal = each(
    // These have eight and nine digits.
    "0.33333334",
    "103.217316",
    "1.7539062",      // This is as near as 1.7539063, and is even.
    "-9e9",           // This is midway between two floats.
    "7.038531e-26",   // The double of this one is.
    "1.2621775e-29",  // This is just above a power of two.
    // These are at the ends of the floats.
    "-3.4028235e38",
    "1.1754944e-38",
    "1e-45",
  )

  expect_marks_of(decimal, each(Precision.all))
}

test "coordinates, and the variables that attributes point to, are the grid" {
  attributes: List<(Text, Value)> = [
    ("coordinates", :text("lat  height")),
    ("cell_measures", :text("area: size")),
  ]
  samples = ["x", "lat", "height", "size", "area", "tas"].map(name => Sample {
    name,
    dimensions: [0],
    numbers: [1.0],
    attributes,
  })

  file = netcdf_file([("x", 1)], samples)
  grid = grid_names(header_of(file))
  expect samples.filter(sample => not grid.has(sample.name)).map(sample => sample.name)
    == ["area", "tas"]
}

// Returns the grid among these variables, if another one or the file itself has the attribute.
fn grid_among(names: [Text], attribute: Text, text: Text, is_global: Bool) -> List<Text> {
  given: List<(Text, Value)> = [(attribute, :text(text))]
  var samples = names.map(name => Sample { name, dimensions: [0], numbers: [1.0] })
  if not is_global {
    samples.push(Sample { name: "tas", dimensions: [0], numbers: [1.0], attributes: given })
  }

  file = netcdf_file([("x", 1)], samples, attributes: if is_global { given } else { [] })
  grid = grid_names(header_of(file))
  names.filter(name => grid.has(name))
}

test "coordinates may have commas, or be listed by the file itself, as xarray does" {
  (text, is_global): (Text, Bool) = each(("lon, lat", false), ("lon lat", true))
  expect grid_among(["lat", "lon", "pr"], "coordinates", text, is_global) == ["lat", "lon"]
}

test "the grid is just what's named, by any attribute, anywhere and in any list" (
  is_named: [Bool; 4],
  is_global: Bool,
) {
  attribute: Text = each("coordinates", "bounds", "climatology", "formula_terms", "cell_measures")
  (label, separator) = (each("", "pr: "), each(" ", ",", " , ", "\t", "\n"))
  names: List<Text> = ["lat", "lat_bnds", "p0", "höhe"]
  named = names.filter(name => names.find(name) is some(at) and is_named[at])
  text = named.map(name => "{label}{name}").join(separator)
  expect grid_among(names + ["pr"], attribute, text, is_global) == named
}

test "a name may have a comma of its own" {
  expect grid_among(["a,b", "c"], "coordinates", "a,b", false) == ["a,b"]
}

fn is_grid_in(units: Text) -> Bool {
  attributes: List<(Text, Value)> = [("units", :text(units))]
  samples = [
    Sample { name: "a", dimensions: [0], numbers: [1.0], attributes },
    Sample { name: "no_units", dimensions: [0], numbers: [1.0] },
  ]

  // The file's own units say nothing about any variable.
  file = netcdf_file([("x", 1)], samples, attributes: attributes)
  grid = grid_names(header_of(file))
  expect not grid.has("no_units")
  grid.has("a")
}

test "just twelve spellings of degrees make a variable part of the grid" {
  (stem, link) = (each("degrees", "degree", "Degrees", "deg", ""), each("_", "", " "))
  point = each("north", "east", "N", "E", "North", "n", "e", "south", "W", "K", "")
  expected = stem is "degrees" | "degree"
    and (link, point) is ("_", "north" | "east" | "N" | "E") | ("", "N" | "E")
  expect is_grid_in("{stem}{link}{point}") == expected
}

table Word | text: Str {
  north    | "degrees_north"
  days     | "days"
  since    | "since"
  capital  | "Since"
  joined   | "since,1850"
  date     | "1850-01-01"
}

test "units of any words, with any white space, are the grid's just if they're a place or a date" (
  drawn: [Word; 5],
  is_padded: Bool,
) {
  words = drawn[..each(0..=5)]
  gap = each(" ", "  ", "\t", "\r\n", "\u{b}", "\u{a0}")
  padding = if is_padded { gap } else { "" }
  expect is_grid_in("{padding}{words.map(word => word.text).join(gap)}{padding}")
    == (words == [:north] or (words.size >= 3 and words[1] == :since))
}
