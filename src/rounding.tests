import random
import ./samples { bytes_of }

fn rounded(cells: [Cell], precision: Precision, dropped: Dropped, missing: Missing) -> List<Cell> {
  var bytes = bytes_of(cells, precision)
  round_cells(edit bytes, precision, dropped, missing)
  List.filled_by(cells.size, i => precision.load(bytes, i))
}

fn round_number(number: F64, precision: Precision, kept: FractionBits, missing: Missing) -> F64 {
  dropped = dropped_bits(precision, kept)
  precision.number(rounded([precision.cell(number)], precision, dropped, missing)[0])
}

test "ties go to the even neighbor" {
  precision = each(Precision.all)
  sign = each(1.0, -1.0)
  missing = Missing.new(precision)
  for (number, expected) in [(8.5, 8.0), (9.5, 10.0), (10.5, 10.0), (10.501, 11.0), (15.5, 16.0)] {
    expect round_number(sign * number, precision, 3, missing) == sign * expected
  }

  // With no fraction bits, the last bit that's kept is the exponent's.
  expect [1.5, 3.0, 6.0].map(x => round_number(x, precision, 0, missing)) == [2.0, 2.0, 8.0]
}

// The model scales by a power of two, which is exact, and lets the processor round to a whole
// number.
test "agrees with rounding in floating point" (
  precision: Precision,
  bits: u64,
  width: u8,
  tie: Bool,
) {
  kept = 1 + Int(width) % precision.fraction_bits
  dropped = dropped_bits(precision, kept)
  pattern = if tie and dropped > 0 {
    bits >> dropped << dropped | u64(1) << (dropped - 1)
  } else {
    bits
  }

  number = precision.number(pattern)
  if not number.is_finite() { return }

  lowest_exponent = if precision is :float32 { -125 } else { -1021 }
  scale = kept + 1 - max(number.frexp().1, lowest_exponent)
  model = number.ldexp(scale).round_half_even().ldexp(-scale)
  expected = if model.abs() > precision.number(precision.largest()) { number } else { model }
  expect round_number(number, precision, kept, Missing.new(precision)).bits() == expected.bits()
}

test "a measurement never becomes missing" {
  precision = each(Precision.all)
  largest = precision.number(precision.largest())
  expect round_number(largest, precision, 4, Missing.new(precision)) == largest

  var missing = Missing.new(precision)
  missing.add_marker(precision.cell(-1000.0))
  missing.add_above(precision.cell(350.0))
  expect round_number(-999.5, precision, 6, missing) == -999.5
  expect round_number(349.5, precision, 3, missing) == 349.5
  expect round_number(330.0, precision, 3, missing) == 320.0
}

test "missing cells keep every bit, even a NaN's last" {
  var missing = Missing.new(:float64)
  missing.add_marker(Precision.float64.cell(1e20))
  cells: [u64] = [0x7ff0_0000_0000_0001, u64.max_value(), Precision.float64.cell(1e20)]
  expect rounded(cells, :float64, dropped_bits(:float64, each(0..=52)), missing) == cells
}

// The plain version, which looks at one cell at a time.
fn plain_rounded(cell: Cell, dropped: Dropped, missing: Missing) -> Cell {
  near = nearest(cell, dropped)
  if missing.has(cell) or missing.has(near) { cell } else { near }
}

test "agrees with the plain version, and a second rounding changes nothing" (
  precision: Precision,
  any_bits: List<u64>,
  width: u8,
  markers: u8,
  has_limits: Bool,
  seed: u32,
) {
  // Markers and limits are among a few numbers, and many cells are those or are close to them.
  var rng = random.new(seed), missing = Missing.new(precision)
  special = [0.0, -0.0, 1e-44, -1000.0, -999.9, 8.0, 350.0, 3.4028234e38, F64.infinity()].map(
    number => precision.cell(number)
  )
  for _ in 0..markers % 4 { missing.add_marker(special[rng.below(special.size)]) }
  if has_limits {
    missing.add_below(special[rng.below(5)])
    missing.add_above(special[rng.below(special.size)])
  }

  unused = 64 - precision.bits()
  var cells = any_bits.map(bits => bits >> unused << unused)
  for _ in 0..rng.below(50) {
    step = u64(rng.below(3)) << (unused + rng.below(precision.fraction_bits))
    cell = special[rng.below(special.size)]
    cells.push(if rng.chance(0.5) { cell +% step } else { cell -% step })
  }

  dropped = dropped_bits(precision, Int(width) % (precision.fraction_bits + 1))
  once = rounded(cells, precision, dropped, missing)
  expect once == cells.map(cell => plain_rounded(cell, dropped, missing))
  expect rounded(once, precision, dropped, missing) == once
}
