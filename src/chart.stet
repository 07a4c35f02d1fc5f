// Draws the chart that explains a variable's cut.
import printf
import ./cut { Share }
import ./errors { Errors }
import ./evidence { WhyExact }
import ./floats { Precision }
import ./information { Bit, Information, one_bit }
import ./plan { Plan }

const bar_width = 36  // for one whole bit
const eighths: List<Text> = ["", "▏", "▎", "▍", "▌", "▋", "▊", "▉"]

pub fn draw(plan: Plan, share: Share) -> Text {
  precision = plan.field.precision
  shape = plan.shape.map(dimension => "{safe(dimension.name)} {dimension.length}").join(" × ")
  var out = "{safe(plan.name)}: {precision.name}{if shape.is_empty() { "" } else { ", {shape}" }}\n"
  if plan.reason is not :exact(:grid) { out.add(evidence_lines(plan)) }
  match plan.reason {
    :exact(why) => out.add("  Left exact, since {explain(why)}.\n")
    :share | :chosen => out.add(bars(plan) + "  {keeps(plan)}, {why_kept(plan, share)}.\n")
  }

  if plan.errors is some(errors) { out.add(errors_line(errors, precision)) }
  out
}

table explain(why: WhyExact) -> Str {
  :grid          => "it describes the grid"
  :constant      => "it never changes"
  :too_few_pairs => "that's too few pairs to tell information from noise"
  :noise         => "no bit does better than chance"
  :faint         => "no bit holds enough information"
}

fn evidence_lines(plan: Plan) -> Text {
  evidence = plan.evidence
  along = if evidence.along is some(name) { " along {safe(name)}" } else { "" }
  "  Cells: {plan.field.cells().with_commas()}. Missing: {evidence.missing_cells.with_commas()}. "
    + "Pairs of neighbors{along}: {evidence.pairs.with_commas()}.\n"
}

fn why_kept(plan: Plan, share: Share) -> Text {
  if plan.raised_from is some(start) { return "raised from {start} to stay within --max-error" }
  if plan.lowered_from is some(width) { return "lowered from {width} by --max-bits" }
  if plan.reason is :chosen { return "as --keep asks" }
  "the fewest that reach {share} of the information"
}

fn keeps(plan: Plan) -> Text {
  "Keeps {plan.kept} of {plan.field.precision.fraction_bits} fraction bits"
}

fn errors_line(errors: Errors, precision: Precision) -> Text {
  "  Cells moved: {errors.moved.with_commas()}. "
    + "Largest error: {rounded_up(precision.number(errors.largest))}. "
    + "Largest relative error: {percent(errors.relative)}.\n"
}

// No double has more significant digits than this.
const most_digits = 767

// Rounds up to three significant digits, as in 6.25e-02.
fn rounded_up(number: F64) -> Text {
  (mantissa, exponent) = printf.format_double(number, 'e', most_digits).cut('e')
  digits = mantissa.replace(".", "")
  (some(leading), some(power)) =
    (digits[..3].to_int(), exponent?.to_int()) else panic("%e writes digits and an exponent")

  up = leading + Int(digits[3..].bytes.any(digit => digit != '0'))
  (hundredths, tens) = if up == 1000 { (100, power + 1) } else { (up, power) }
  sign = if tens < 0 { "-" } else { "+" }
  "{hundredths / 100}.{(hundredths % 100).zero_pad(2)}e{sign}{tens.abs().zero_pad(2)}"
}

fn percent(millionths: Int) -> Text { "{millionths / 10_000}.{(millionths % 10_000).zero_pad(4)}%" }

// Has a row for each bit, but one for a whole run of bits that have no information.
fn bars(plan: Plan) -> Text {
  precision = plan.field.precision
  profile = plan.evidence.profile
  cut_at = precision.fraction_start() + plan.kept
  heading = "information, less {in_bits(profile.chance, 9)} for chance"
  var out = "  {"bit".pad_end(15)} {heading.pad_end(46)} share so far\n"

  var start = 0
  while start < profile.bits.size {
    bit = profile.bits[start]
    var end = start + 1
    while bit.real == 0
        and profile.bits.get(end) == bit
        and end != cut_at
        and part(precision, end).0 == part(precision, start).0 {
      end += 1
    }

    out.add(
      "  {label(precision, start, end).pad_end(15)} {row(plan.evidence.information(), start, bit)}\n"
    )
    if end == cut_at { out.add("  {"─".repeat(11)} cut {"─".repeat(59)}\n") }
    start = end
  }

  out
}

// Returns the name of the part of a float that has a position, and the position's number in it.
fn part(precision: Precision, position: Size) -> (Text, Int) {
  if position == 0 { return ("sign", 1) }
  if position < precision.fraction_start() {
    ("exponent", position)
  } else {
    ("fraction", position - precision.exponent_bits)
  }
}

fn label(precision: Precision, start: Size, end: Size) -> Text {
  (name, first) = part(precision, start)
  if start == 0 {
    name
  } else if end == start + 1 {
    "{name} {first}"
  } else {
    "{name} {first}-{first + end - start - 1}"
  }
}

fn row(all: [Information], position: Size, bit: Bit) -> Text {
  if bit.real == 0 {
    return if bit.varies { "no better than chance" } else { "never changes" }
  }

  // This rounds down, so that a share which falls just short never looks as if it were enough.
  millionths = cut.total(all[..position + 1]) * cut.whole / cut.total(all)
  amount = if bit.real < one_bit / 1_000_000 { "< 1e-6  " } else { in_bits(bit.real, 6) }
  "{amount} {bar(bit.real)} {percent(millionths).pad_start(13)}"
}

// Any information at all gets a visible bar.
fn bar(amount: Information) -> Text {
  length = (amount * bar_width * 8).ceil_div(one_bit)
  "█".repeat(length / 8) + eighths[length % 8] + " ".repeat(bar_width - length.ceil_div(8))
}

fn in_bits(amount: Information, places: u8) -> Text {
  (F64(amount) / F64(one_bit)).to_fixed(places)
}

// Names come from the file, and mustn't be able to control the terminal.
fn safe(name: Str) -> Text { printf.replace_control_chars(name) }
