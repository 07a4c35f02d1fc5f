// The bounds that --max-error sets on how far a cell may move.
import ./cut { Share }
import ./errors { Errors }
import ./floats { Precision }

pub type Bound = absolute(Distance) | relative(Share)
pub type Distance = F64 where it >= 0.0

// With no variable, the bound is for all of them.
pub data MaxError { variable: Text?, bound: Bound }

pub MaxError is FromText {
  misfit = "must be like tas=0.05, tas=0.5% or 0.5%"

  fn read(text: Str) -> MaxError? {
    (name, some(amount)) = text.cut_last('=') else {
      bound = try read_bound(text)
      return if bound is :relative(_) { MaxError { variable: none, bound } } else { none }
    }

    MaxError { variable: name, bound: try read_bound(amount) }
  }
}

MaxError is Shown {
  fn text(self) -> Text {
    name = if @variable is some(variable) { "{variable}=" } else { "" }
    match @bound {
      :absolute(distance) => "{name}{distance}"
      :relative(share) => "{name}{share}"
    }
  }
}

fn read_bound(text: Str) -> Bound? {
  if text.starts_with("-") { return none }  // A tiny negative number would read as a zero.
  if text.ends_with("%") { return :relative(try Share.read(text)) }
  :absolute(try text.to_float())
}

pub fn MaxError.applies_to(self, name: Str) -> Bool { @variable is none or @variable == name }

// A relative error is rounded up to the same millionths that a bound is in, so this is exact.
pub fn are_met(bounds: [Bound], errors: Errors, precision: Precision) -> Bool {
  bounds.all(bound => match bound {
    :absolute(distance) => precision.number(errors.largest) <= distance
    :relative(share) => errors.relative <= share.millionths
  })
}
