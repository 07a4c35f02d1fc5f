// What a variable's attributes mean, by the NetCDF and CF conventions.
import unicode
import ./floats { Cell, Precision, shortest_decimal }
import ./missing { Missing }
import ./netcdf { Header, Value }

type Attributes = Map<Text, Value>

// NetCDF puts this in cells that were never written, unless the variable has its own _FillValue.
const default_fill = 9.9692099683868690e36

// Takes a variable's own attributes and the file's, of which only `missing_value` marks cells.
pub fn missing_cells(own: Attributes, of_file: Attributes, precision: Precision) -> Missing {
  claim every cell: Cell {
    not precision.is_cell(cell) or precision.is_finite(cell) or result.has(cell)
  }

  claim every cell in markers_in(own, "_FillValue", precision) { result.has(cell) }
  claim every cell in markers_in(own, "missing_value", precision) { result.has(cell) }
  claim if not own.has("missing_value") {
    every cell in markers_in(of_file, "missing_value", precision) { result.has(cell) }
  }

  var missing = Missing.new(precision)
  nearest = if own.has("missing_value") { own } else { of_file }
  markers =
    markers_in(own, "_FillValue", precision) + markers_in(nearest, "missing_value", precision)
  if not own.has("_FillValue") { missing.add_marker(precision.cell(default_fill)) }
  for at, marker in markers {
    invariant every done in markers[..at] { missing.has(done) }

    missing.add_marker(marker)
  }

  for limit in cells_in(own, "valid_min", precision) { missing.add_below(limit) }

  for limit in cells_in(own, "valid_max", precision) {
    invariant every marker in markers { missing.has(marker) }

    missing.add_above(limit)
  }

  if numbers_in(own, "valid_range") is [low, high] {
    if not low.is_nan() { missing.add_below(precision.cell(low)) }
    if not high.is_nan() { missing.add_above(precision.cell(high)) }
  }

  missing
}

// A model that gives the float -999.9 as a double variable's marker may have filled the cells with
// that float, or with the double -999.9. So it marks both.
fn markers_in(attributes: Attributes, attribute: Str, precision: Precision) -> List<Cell> {
  claim every cell in cells_in(attributes, attribute, precision) { result.has(cell) }

  var markers = cells_in(attributes, attribute, precision)
  if precision is :float64 and attributes.get(attribute) is some(:floats(given)) {
    markers += given
      .filter(float => float.is_finite())
      .map(float => precision.cell(shortest_decimal(float)))
  }

  markers
}

// Returns an attribute's numbers at the variable's own precision, since real files often give them
// as another type, or even as text. NaNs are left out, as they're missing anyway and limit nothing.
fn cells_in(attributes: Attributes, attribute: Str, precision: Precision) -> List<Cell> {
  numbers_in(attributes, attribute)
    .filter(number => not number.is_nan())
    .map(number => precision.cell(number))
}

fn numbers_in(attributes: Attributes, attribute: Str) -> List<F64> {
  value = attributes.get(attribute) else return []
  match value {
    :numbers(given) => given
    :floats(given) => given.map(float => F64(float))
    :text(text) => text.split_in(separators).filter_map(item => read_number(item))
  }
}

// The conventions ask for spaces between the items of a list, but real files have commas too.
const separators = ascii_set(", \t\r\n")

// Text often has a number as the model's source did, such as C's 1.e+20f or Fortran's 1.0D+20.
fn read_number(text: Str) -> F64? {
  text.bytes.to_inf_or_nan()
    else text.lower_ascii().trim_suffix("f").trim_suffix("d").replace("d", "e").to_float()
}

// The attributes that name the variables which say where another one's cells are.
const grid_attributes: List<Text> = [
  "coordinates", "bounds", "climatology", "formula_terms", "cell_measures",
]

// Returns the names of the variables that describe the grid. Rounding one would move the cells.
pub fn grid_names(header: Header) -> Set<Text> {
  var names = Set.of(named_by(header.attributes))
  for variable in header.variables {
    if variable.dimensions is [id] and header.dimensions[id].name == variable.name {
      names.add(variable.name)
    }

    if variable.attributes.get("units") is some(:text(units)) and is_place_or_date(units) {
      names.add(variable.name)
    }

    names.extend(named_by(variable.attributes))
  }

  names
}

// CF's spellings for a latitude and a longitude. Plain degrees may be a wind's direction.
const place_units: List<Text> = [
  "degrees_north", "degree_north", "degrees_N", "degree_N", "degreesN", "degreeN",
  "degrees_east", "degree_east", "degrees_E", "degree_E", "degreesE", "degreeE",
]

fn is_place_or_date(units: Str) -> Bool {
  match unicode.words(units) {
    [word] => place_units.has(word)
    [_, "since", _, ..] => true
    else => false
  }
}

// A label, as in "area: areacella", matches no variable because of its colon. A comma may come
// between two names or be part of one, so it's tried both ways.
fn named_by(attributes: Attributes) -> List<Text> {
  var names = List<Text>()
  for attribute in grid_attributes {
    some(:text(text)) = attributes.get(attribute) else continue
    for name in text.words().list() + text.split_in(separators) { names.push(name) }
  }

  names
}
