fn round_number(number: F64, precision: Precision, kept: FractionBits, missing: Missing) -> F64 {
  var rounded = [u64(0)]
  round_cells([precision.cell(number)], dropped_bits(precision, kept), missing, edit rounded)
  precision.number(rounded[0])
}

test "ties go to the even neighbor" {
  precision = each(Precision.all)
  sign = each(1.0, -1.0)
  missing = Missing.new(precision)
  for (number, expected) in [(8.5, 8.0), (9.5, 10.0), (10.5, 10.0), (10.501, 11.0), (15.5, 16.0)] {
    expect round_number(sign * number, precision, 3, missing) == sign * expected
  }

  // With no fraction bits, the last bit that's kept is the exponent's.
  expect [1.5, 3.0, 6.0].map(x => round_number(x, precision, 0, missing)) == [2.0, 2.0, 8.0]
}

// The model scales by a power of two, which is exact, and lets the processor round to a whole
// number.
test "agrees with rounding in floating point" (
  precision: Precision,
  bits: u64,
  width: u8,
  tie: Bool,
) {
  kept = 1 + Int(width) % precision.fraction_bits
  dropped = dropped_bits(precision, kept)
  pattern = if tie and dropped > 0 {
    bits >> dropped << dropped | u64(1) << (dropped - 1)
  } else {
    bits
  }

  number = precision.number(pattern)
  if not number.is_finite() { return }

  lowest_exponent = if precision is :float32 { -125 } else { -1021 }
  scale = kept + 1 - max(number.frexp().1, lowest_exponent)
  model = number.ldexp(scale).round_half_even().ldexp(-scale)
  expected = if model.abs() > precision.number(precision.largest()) { number } else { model }
  expect round_number(number, precision, kept, Missing.new(precision)).bits() == expected.bits()
}

test "a measurement never becomes missing" {
  precision = each(Precision.all)
  largest = precision.number(precision.largest())
  expect round_number(largest, precision, 4, Missing.new(precision)) == largest

  var missing = Missing.new(precision)
  missing.add_marker(precision.cell(-1000.0))
  missing.add_above(precision.cell(350.0))
  expect round_number(-999.5, precision, 6, missing) == -999.5
  expect round_number(349.5, precision, 3, missing) == 349.5
  expect round_number(330.0, precision, 3, missing) == 320.0
}

test "missing cells keep every bit, even a NaN's last" {
  var missing = Missing.new(:float64)
  missing.add_marker(Precision.float64.cell(1e20))
  cells: [u64] = [0x7ff0_0000_0000_0001, u64.max_value(), Precision.float64.cell(1e20)]
  var rounded = [u64(0); 3]
  round_cells(cells, dropped_bits(:float64, each(0..=52)), missing, edit rounded)
  expect rounded == cells
}

test "a second rounding changes nothing" (cells: List<u64>, dropped: Dropped, missing: Missing) {
  var once = List.filled(cells.size, u64(0)), twice = List.filled(cells.size, u64(0))
  round_cells(cells, dropped, missing, edit once)
  round_cells(once, dropped, missing, edit twice)
  expect twice == once
}
