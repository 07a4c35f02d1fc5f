// The width that a variable is rounded to, and how it came about. survey.stet makes the plans.
import ./errors { Errors }
import ./evidence { Evidence, WhyExact }
import ./field { Field }
import ./floats { FractionBits }
import ./missing { Missing }
import ./netcdf { Dimension }
import ./rounding { Dropped }
import ./trials { Trial }

// What's to be done with one variable that holds floats.
pub data Plan {
  name: Text,
  shape: List<Dimension>,
  field: Field,
  missing: Missing,
  evidence: Evidence,
  reason: Reason,
  kept: FractionBits,
  lowered_from: FractionBits? = none,  // the share's width, if the ceiling is under it
  raised_from: FractionBits? = none,   // the width before any bound, if one added to it
  errors: Errors? = none,              // those of all its cells, if they're reported
}

// What decided the width. A variable that's left exact keeps every bit, and no option but --keep
// changes that.
pub type Reason = share | chosen | exact(WhyExact)

// The width that the reason and the ceiling give, before any bound.
pub fn Plan.start(self) -> FractionBits { @raised_from else @kept }

// Returns the trial that gave the width, if there was one and it started from `start`.
pub fn Plan.trial_from(self, start: FractionBits) -> Trial? {
  if @start() == start { Trial { kept: @kept, errors: try @errors } } else { none }
}

pub fn Plan.dropped(self) -> Dropped {
  claim result == 64 - 1 - @field.precision.exponent_bits - @kept

  rounding.dropped_bits(@field.precision, @kept)
}

// Rounds some of the variable's cells.
pub fn Plan.round(self, edit cells: [u8]) {
  claim rounding.are_rounded(cells, old cells, @field.precision, @dropped(), @missing)

  rounding.round_cells(edit cells, @field.precision, @dropped(), @missing)
}

pub spec fn Plan.rounds_as(self, other: Plan) -> Bool {
  @field == other.field and @missing == other.missing and @kept == other.kept
}
