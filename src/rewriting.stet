// Writes the rounded NetCDF file.
import ./input { Input }
import ./output { Output, write_bytes }
import ./plan { Plan, Survey }

// Measures and rounds each variable, and returns their plans.
//
// The disk would be idle during the measuring, so a third of the file is first written by the
// guessed plans, for it to get on with. If a guess turns out to be wrong, that's written again.
pub fn round(input: Input, survey: Survey, guesses: [Plan], edit out: Output) -> List<Plan> {
  require out.size == 0

  head_start = if out.is_on_disk() { input.size / 3 / write_bytes * write_bytes } else { 0 }
  add_rounded(input, guesses, head_start, edit out)
  plans = survey.make_plans(input)
  if plans.map(plan => plan.kept) != guesses.map(guess => guess.kept) { out.truncate(0) }
  add_rounded(input, plans, input.size - out.size, edit out)
  plans
}

fn add_rounded(input: Input, plans: [Plan], size: Size, edit out: Output) {
  out.add_parts(size, write_bytes, (at, edit part) => read_rounded(input, plans, at, edit part))
}

// Fills `part` with the rounded file's bytes from offset `at` on.
pub fn read_rounded(input: Input, plans: [Plan], at: Size, edit part: [u8]) {
  input.read(at, edit part)
  for plan in plans {
    if plan.kept == plan.field.precision.fraction_bits { continue }
    plan.field.edit_part(input, at, edit part, (edit cells) => plan.round(edit cells))
  }
}
