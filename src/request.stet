// What the user asks for, and whether that fits a file.
import ./bounds { Bound, MaxError }
import ./cut { Share }
import ./field { Field }
import ./floats { FractionBits }
import ./netcdf { Header }

pub data Request {
  share: Share,
  along: Text? = none,               // the dimension to pair cells along, where a variable has it
  widths: Map<Text, Width> = Map(),  // variables whose width the user has chosen
  ceiling: FractionBits? = none,     // the most bits that the share may keep
  max_errors: List<MaxError> = [],
  wants_errors: Bool = false,
}

pub fn Request.reports_errors(self) -> Bool { @wants_errors or not @max_errors.is_empty() }

pub fn Request.bounds_on(self, name: Str) -> List<Bound> {
  claim every given in @max_errors {
    if given.variable is none or given.variable == name { result.has(given.bound) }
  }

  @max_errors.filter(given => given.applies_to(name)).map(given => given.bound)
}

pub type Width = all | bits(FractionBits)

pub Width is FromText {
  fn read(text: Str) -> Width? {
    if text == "all" { :all } else { :bits(try read_bits(text)) }
  }
}

Width is Shown {
  fn text(self) -> Text {
    if self is :bits(count) { "{count}" } else { "all" }
  }
}

pub fn Width.fraction_bits(self, field: Field) -> FractionBits {
  match self {
    :all => field.precision.fraction_bits
    :bits(count) => count
  }
}

pub data Ceiling { bits: FractionBits }

pub Ceiling is FromText {
  misfit = "must be a whole number from 0 to 52"

  fn read(text: Str) -> Ceiling? { Ceiling { bits: try read_bits(text) } }
}

Ceiling is Shown {
  fn text(self) -> Text { "{@bits}" }
}

fn read_bits(text: Str) -> FractionBits? { FractionBits.of(try text.parse_digits(10)) }

pub type Mistake = no_dimension(Text) | no_variable(Text) | too_wide(Text) | nothing_to_bound(Text)

Mistake is Shown {
  fn text(self) -> LogLine {
    match self {
      :no_dimension(name) => "--along: the file has no dimension {name}"
      :no_variable(name) => "--keep: the file has no float variable {name}"
      :too_wide(name) => "--keep: {name} doesn't have that many fraction bits"
      :nothing_to_bound(name) => "--max-error: the file has no float variable {name}"
    }
  }
}

// Fails if the request names something that the file doesn't have.
pub fn Request.check(self, header: Header) {
  if @along is some(name) and not header.dimensions.any(dimension => dimension.name == name) {
    fail Mistake.no_dimension(name)
  }

  for name, width in @widths {
    fields = header.variables
      .filter(variable => variable.name == name)
      .filter_map(variable => variable.field)
    if fields.is_empty() { fail Mistake.no_variable(name) }
    if fields.any(field => width.fraction_bits(field) > field.precision.fraction_bits) {
      fail Mistake.too_wide(name)
    }
  }

  for given in @max_errors {
    some(name) = given.variable else continue
    if not header.variables.any(variable => variable.name == name and variable.field is not none) {
      fail Mistake.nothing_to_bound(name)
    }
  }
}
