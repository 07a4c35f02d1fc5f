// Measures each variable of a file, and decides how many fraction bits it keeps.
import ./conventions
import ./cut
import ./evidence { Evidence }
import ./floats { FractionBits }
import ./information
import ./input { Input }
import ./netcdf { Dimension, Header, Variable }
import ./pairs { Tally }
import ./plan { Plan, Reason }
import ./request { Request }
import ./subject { Axis, Subject, choose_dimension }
import ./trials { Trial }

// The variables that hold floats, in the header's order, and what's asked for them.
pub type Survey { variables: List<Measured>, grid: Set<Text>, request: Request }

pub fn Survey.new(header: Header, request: Request) -> Survey {
  request.check(header)
  Survey {
    variables: header.variables.filter_map(variable => to_measure(header, variable, request.along)),
    grid: conventions.grid_names(header),
    request,
  }
}

pub fn Survey.subject(self, number: Size) -> read Subject { @variables[number].subject }

// Returns the plans that are charted and written. Any guesses only save trying bounds again.
pub fn Survey.plans_from_full_count(self, input: Input, guesses: [Plan] = []) -> List<Plan> {
  proved require guesses.size == 0 or @fits(guesses)
  claim if succeeds {
    @fits(result) and any pairs.tally(counted, subjects, _) returned tallies {
      identical(counted, input)
        and subjects == @subjects()
        and tallies.size >= result.size
        and every number, plan in result { @is_plan_of(plan, number, tallies[number]) }
    }
  }

  tallies = pairs.tally(input, @subjects())
  List.filled_by(@variables.size, number => {
    @bounded(input, number, @plan_from_full_tally(number, tallies[number]), guesses.get(number))
  })
}

// Returns the plans that a sample suggests. They let writing start before the counting has ended,
// and only ever decide how long it takes. Their bounds are tried on all the cells, since a sample
// easily misses the one that moves furthest.
pub fn Survey.plans_from_sample(self, input: Input) -> List<Plan> {
  claim if succeeds { @fits(result) }

  tallies = pairs.sample(input, @subjects())
  List.filled_by(@variables.size, number => {
    @bounded(input, number, @plan_from_any_tally(number, tallies[number]))
  })
}

fn Survey.subjects(self) -> List<Subject> { @variables.map(variable => variable.subject) }

// Whether there's a plan for each variable, at any width.
pub spec fn Survey.fits(self, plans: [Plan]) -> Bool {
  plans.size == @variables.size
    and every number, plan in plans { @is_for(plan, number) and @is_bounded(plan) }
}

pub spec fn Survey.is_for(self, plan: Plan, number: Int) -> Bool {
  0 <= number < @variables.size
    and plan.name == @variables[number].name
    and plan.field == @variables[number].subject.field
    and plan.missing == @variables[number].subject.missing
}

// Whether this is the variable's plan by a count of all its cells.
pub spec fn Survey.is_plan_of(self, plan: Plan, number: Int, tally: Tally) -> Bool {
  @is_for(plan, number)
    and tally.cells == plan.field.slab_cells * plan.field.slabs
    and plan.evidence.profile == information.profile(tally, plan.field.precision)
    and plan.evidence.pairs == tally.pairs
    and @has_right_width(plan)
}

// The width starts as the one that was chosen, or else the cut, or the ceiling if that's lower. The
// grid keeps all its bits, and so does a variable with too little evidence.
spec fn Survey.has_right_width(self, plan: Plan) -> Bool {
  (precision, evidence) = (plan.field.precision, plan.evidence)
  if plan.lowered_from is not none and plan.reason is not :share { return false }
  if @request.widths.get(plan.name) is some(width) {
    return plan.reason is :chosen
      and plan.start() == if width is :bits(count) { count } else { precision.fraction_bits }
  }

  if @grid.has(plan.name) {
    return plan.reason is :exact(:grid) and plan.start() == precision.fraction_bits
  }

  if evidence.is_enough() {
    by_share = plan.lowered_from else plan.start()
    plan.reason is :share
      and plan.start() == min(by_share, @request.ceiling else by_share)
      and plan.lowered_from != plan.start()
      and cut.is_cut(
        by_share,
        evidence.profile.bits.map(bit => bit.real),
        precision.fraction_start(),
        @request.share,
      )
  } else {
    plan.start() == precision.fraction_bits
      and plan.reason is :exact(why)
      and evidence.falls_short_by(why)
  }
}

// The width is no less than the one that it started from, and is only more if there's a bound. If
// errors are reported, a variable has them unless it's left exact, and they meet its every bound.
pub spec fn Survey.is_bounded(self, plan: Plan) -> Bool {
  opaque
  if not @request.reports_errors() or plan.reason is :exact(_) {
    return plan.raised_from is none and plan.errors is none
  }

  plan.raised_from != plan.kept
    and plan.errors is some(errors)
    and Trial { kept: plan.kept, errors }.follows(
      plan.start(),
      @request.bounds_on(plan.name),
      plan.field.precision,
    )
}

// The tally has to be of all the variable's cells, so that a sample can't decide.
pub fn Survey.plan_from_full_tally(self, number: Size, tally: Tally) -> Plan {
  require tally.cells == @subject(number).field.cells()
  claim @is_plan_of(result, number, tally) and result.raised_from is none and result.errors is none

  // Unless the user chose the width, bits are only lost from a variable that has enough evidence,
  // and never from the grid.
  claim if result.kept != result.field.precision.fraction_bits
      and not @request.widths.has(result.name) {
    not @grid.has(result.name) and result.evidence.is_enough()
  }

  // With or without a ceiling, no bit is kept that the share could do without.
  claim if result.reason is :share {
    every fewer in 0..result.kept {
      not cut.reaches(
        result.evidence.profile.bits.map(bit => bit.real),
        result.field.precision.fraction_start() + fewer,
        @request.share,
      )
    }
  }

  @plan_from_any_tally(number, tally)
}

// Returns a variable's plan before any bound. The tally may be of a sample.
fn Survey.plan_from_any_tally(self, number: Size, tally: Tally) -> Plan {
  claim @is_for(result, number) and @has_right_width(result)
  claim result.evidence.profile == information.profile(tally, result.field.precision)
  claim result.evidence.pairs == tally.pairs
    and result.raised_from is none
    and result.errors is none

  variable = @variables[number]
  Subject { field, missing, .. } = variable.subject
  evidence = variable.evidence(tally)
  (reason, kept) = if @request.widths.get(variable.name) is some(width) {
    (Reason.chosen, width.fraction_bits(field))
  } else if @grid.has(variable.name) {
    (Reason.exact(:grid), field.precision.fraction_bits)
  } else if evidence.why_too_little() is some(why) {
    (Reason.exact(why), field.precision.fraction_bits)
  } else {
    start = field.precision.fraction_start()
    (Reason.share, cut.fewest_fraction_bits(evidence.information(), start, @request.share))
  }

  plan = Plan { name: variable.name, shape: variable.shape, field, missing, evidence, reason, kept }
  if reason is :share and @request.ceiling is some(ceiling) and ceiling < kept {
    return Plan { ..plan, kept: ceiling, lowered_from: kept }
  }

  plan
}

// Widens a plan to meet its bounds, and adds its errors if they're wanted. That takes a pass over
// the variable, unless it was already made from the same width for the guess.
pub fn Survey.bounded(self, input: Input, number: Size, plan: Plan, guess: Plan? = none) -> Plan {
  proved require @is_for(plan, number), plan.raised_from is none, plan.errors is none
  proved require if guess is some(tried) { @is_for(tried, number) and @is_bounded(tried) }
  claim if succeeds {
    @is_bounded(result)
      and Plan { ..result, kept: result.start(), raised_from: none, errors: none } == plan
  }

  if not @request.reports_errors() or plan.reason is :exact(_) { return plan }
  trial = guess?.trial_from(plan.kept)
    else trials.fewest_within(input, @subject(number), @request.bounds_on(plan.name), plan.kept)
  raised_from: FractionBits? = if trial.kept > plan.kept { plan.kept } else { none }
  Plan { ..plan, kept: trial.kept, raised_from, errors: trial.errors }
}

// A variable that holds floats, and the name of the dimension that its cells are paired along.
type Measured { name: Text, shape: List<Dimension>, along: Text?, subject: Subject }

fn to_measure(header: Header, variable: Variable, along: Text?) -> Measured? {
  field = try variable.field
  shape = variable.dimensions.map(id => header.dimensions[id])
  chosen = if field.cells() == 0 { none } else { choose_dimension(shape, along) }
  missing = conventions.missing_cells(variable.attributes, header.attributes, field.precision)
  Measured {
    name: variable.name,
    along: chosen.map(position => shape[position].name),
    shape,
    subject: Subject { field, missing, axis: Axis.along(shape, chosen) },
  }
}

fn Measured.evidence(self, tally: Tally) -> Evidence {
  Evidence {
    missing_cells: tally.missing_cells,
    pairs: tally.pairs,
    along: @along,
    profile: information.profile(tally, @subject.field.precision),
  }
}
