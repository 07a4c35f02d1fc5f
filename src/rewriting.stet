// Writes the rounded NetCDF file.
import ./field { Field }
import ./input { Input }
import ./output { Output, write_bytes }
import ./plan { Plan }
import ./survey { Survey }

// Measures and rounds each variable, and returns their plans.
//
// The disk would be idle during the measuring, so a third of the file is first written by the
// guessed plans, for it to get on with. If a guess turns out to be wrong, that's written again.
pub fn round(input: Input, survey: Survey, guesses: [Plan], edit out: Output) -> List<Plan> {
  require out.size == 0
  proved require survey.fits(guesses)
  claim if succeeds {
    last Survey.plans_from_full_count(asked, counted, _) returned plans
      and identical((asked, counted, plans), (survey, input, result))
  }

  // Whatever was rounded another way is taken back, and a whole file is left.
  claim if succeeds {
    after add_rounded(_, used, _, _) returned _ {
      round_alike(used, result) or Output.truncate(_, 0) returned _
    }
  }

  claim if succeeds { out.size == input.size }
  claim Output.add never called
  claim never uses Output.add_parts except [add_rounded]

  head_start = if out.is_on_disk() { input.size / 3 / write_bytes * write_bytes } else { 0 }
  add_rounded(input, guesses, head_start, edit out)
  plans = survey.plans_from_full_count(input, guesses)
  proof differ_only_in_width(survey, guesses, plans)
  if plans.map(plan => plan.kept) != guesses.map(guess => guess.kept) { out.truncate(0) }
  add_rounded(input, plans, input.size - out.size, edit out)
  plans
}

spec fn round_alike(a: [Plan], b: [Plan]) -> Bool {
  a.size == b.size and every number, plan in a { plan.rounds_as(b[number]) }
}

proof fn differ_only_in_width(survey: Survey, a: [Plan], b: [Plan]) {
  require survey.fits(a), survey.fits(b)
  claim if a.map(plan => plan.kept) == b.map(plan => plan.kept) { round_alike(a, b) }
}

fn add_rounded(input: Input, plans: [Plan], size: Size, edit out: Output) {
  claim before read_rounded(_, used, _, _) { used == plans }
  claim if succeeds { out.size == old out.size + size }

  out.add_parts(size, write_bytes, (at, edit part) => read_rounded(input, plans, at, edit part))
}

// Fills `part` with the rounded file's bytes from offset `at` on.
pub fn read_rounded(input: Input, plans: [Plan], at: Size, edit part: [u8]) {
  claim if succeeds {
    every plan in plans { round_part(plan: plan) returned _ }
  }

  claim before round_part(_, plan, _, _) { plans.has(plan) }

  input.read(at, edit part)
  for plan in plans { round_part(input, plan, at, edit part) }
}

fn round_part(input: Input, plan: Plan, at: Size, edit part: [u8]) {
  claim before Field.edit_part(edited, _, _, _, _) { edited == plan.field }
  claim before Plan.round(used, _) { used == plan }
  claim if succeeds {
    plan.kept == plan.field.precision.fraction_bits or Field.edit_part returned _
  }

  if plan.kept == plan.field.precision.fraction_bits { return }
  plan.field.edit_part(input, at, edit part, (edit cells) => plan.round(edit cells))
}
