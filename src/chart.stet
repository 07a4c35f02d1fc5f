// Draws the chart that explains a variable's cut.
import printf
import ./cut { Share }
import ./floats { Precision }
import ./information { Bit, Information, one_bit }
import ./plan { Plan }

const bar_width = 36  // for one whole bit
const eighths: List<Text> = ["", "▏", "▎", "▍", "▌", "▋", "▊", "▉"]

pub fn draw(plan: Plan, share: Share) -> Text {
  precision = plan.field.precision
  shape = plan.shape.map(dimension => "{safe(dimension.name)} {dimension.length}").join(" × ")
  var out = "{safe(plan.name)}: {precision.name}{if shape.is_empty() { "" } else { ", {shape}" }}\n"
  match plan.reason {
    :grid => out.add("  Left exact, since it describes the grid.\n")
    :constant => out.add(evidence_lines(plan) + "  Left exact, since it never changes.\n")
    :too_few_pairs => out.add(
      evidence_lines(plan)
        + "  Left exact, since that's too few pairs to tell information from noise.\n"
    )
    :noise =>
      out.add(evidence_lines(plan) + "  Left exact, since no bit does better than chance.\n")
    :share => out.add(evidence_lines(plan) + bars(plan) + share_verdict(plan, share))
    :chosen => out.add(evidence_lines(plan) + bars(plan) + "  {keeps(plan)}, as --keep asks.\n")
  }

  out
}

fn evidence_lines(plan: Plan) -> Text {
  evidence = plan.evidence
  along = if evidence.along is some(name) { " along {safe(name)}" } else { "" }
  "  Cells: {plan.field.cells().with_commas()}. Missing: {evidence.missing_cells.with_commas()}. "
    + "Pairs of neighbors{along}: {evidence.pairs.with_commas()}.\n"
}

fn share_verdict(plan: Plan, share: Share) -> Text {
  "  {keeps(plan)}, the fewest that reach {share} of the information.\n"
}

fn keeps(plan: Plan) -> Text {
  "Keeps {plan.kept} of {plan.field.precision.fraction_bits} fraction bits"
}

// Has a row for each bit, but one for a whole run of bits that have no information.
fn bars(plan: Plan) -> Text {
  precision = plan.field.precision
  profile = plan.evidence.profile
  cut_at = precision.fraction_start() + plan.kept
  heading = "information, less {in_bits(profile.chance, 9)} for chance"
  var out = "  {"bit".pad_end(15)} {heading.pad_end(46)} share so far\n"

  var start = 0
  while start < profile.bits.size {
    bit = profile.bits[start]
    var end = start + 1
    while bit.real == 0
        and profile.bits.get(end) == bit
        and end != cut_at
        and part(precision, end).0 == part(precision, start).0 {
      end += 1
    }

    out.add(
      "  {label(precision, start, end).pad_end(15)} {row(plan.evidence.information(), start, bit)}\n"
    )
    if end == cut_at { out.add("  {"─".repeat(11)} cut {"─".repeat(59)}\n") }
    start = end
  }

  out
}

// Returns the name of the part of a float that has a position, and the position's number in it.
fn part(precision: Precision, position: Size) -> (Text, Int) {
  if position == 0 { return ("sign", 1) }
  if position < precision.fraction_start() {
    ("exponent", position)
  } else {
    ("fraction", position - precision.exponent_bits)
  }
}

fn label(precision: Precision, start: Size, end: Size) -> Text {
  (name, first) = part(precision, start)
  if start == 0 {
    name
  } else if end == start + 1 {
    "{name} {first}"
  } else {
    "{name} {first}-{first + end - start - 1}"
  }
}

fn row(all: [Information], position: Size, bit: Bit) -> Text {
  if bit.real == 0 {
    return if bit.varies { "no better than chance" } else { "never changes" }
  }

  // This rounds down, so that a share which falls just short never looks as if it were enough.
  millionths = cut.total(all[..position + 1]) * cut.whole / cut.total(all)
  percent = "{millionths / 10_000}.{(millionths % 10_000).zero_pad(4)}%"
  amount = if bit.real < one_bit / 1_000_000 { "< 1e-6  " } else { in_bits(bit.real, 6) }
  "{amount} {bar(bit.real)} {percent.pad_start(13)}"
}

// Any information at all gets a visible bar.
fn bar(amount: Information) -> Text {
  length = (amount * bar_width * 8).ceil_div(one_bit)
  "█".repeat(length / 8) + eighths[length % 8] + " ".repeat(bar_width - length.ceil_div(8))
}

fn in_bits(amount: Information, places: u8) -> Text {
  (F64(amount) / F64(one_bit)).to_fixed(places)
}

// Names come from the file, and mustn't be able to control the terminal.
fn safe(name: Str) -> Text { printf.replace_control_chars(name) }
