import random
import ./samples { bytes_of }

test "NaNs and infinities are always missing, and nothing else is" (
  precision: Precision,
  bits: u64,
) {
  cell = bits >> (64 - precision.bits()) << (64 - precision.bits())
  expect Missing.new(precision).has(cell) == (not precision.number(cell).is_finite())
  for number in [F64.nan(), F64.infinity(), -F64.infinity()] {
    expect Missing.new(precision).has(precision.cell(number))
  }
}

test "markers and limits are compared as numbers" {
  precision = each(Precision.all)
  var missing = Missing.new(precision)
  missing.add_marker(precision.cell(0.0))
  missing.add_marker(precision.cell(7.0))
  missing.add_below(precision.cell(-5.0))
  missing.add_above(precision.cell(100.0))

  cells = [-5.01, -5.0, -0.0, 0.0, 1e-30, 7.0, -0.7, 100.0, 100.01].map(x => precision.cell(x))
  expected = [true, false, true, true, false, true, false, false, true]
  expect cells.map(cell => missing.has(cell)) == expected
}

test "rows are marked as their cells are, with any number of markers" (
  precision: Precision,
  markers: u8,
  has_limits: Bool,
  seed: u32,
) {
  var rng = random.new(seed), missing = Missing.new(precision)
  numbers = [0.0, -0.0, 1e-44, -5.0, -5.01, 7.0, -7.0, 100.0, 100.01, F64.nan(), -F64.infinity()]
  for _ in 0..markers % 4 { missing.add_marker(precision.cell(numbers[rng.below(9)])) }
  if has_limits {
    missing.add_below(precision.cell(numbers[rng.below(9)]))
    missing.add_above(precision.cell(numbers[rng.below(9)]))
  }

  var bytes = List<u8>(), marks = [u8(5); 6]
  while bytes.size < 32 * marks.size {
    cell = if rng.chance(0.2) { rng.next() } else { precision.cell(numbers[rng.below(11)]) }
    bytes.extend(bytes_of([cell], precision))
  }

  missing.mark_present(precision, bytes, edit marks)
  for i in 0..8 * marks.size {
    cell = precision.load(bytes, 4 * i / precision.bytes)
    expect (marks[i / 8] >> (i % 8)) & 1 == u8(not missing.has(cell))
  }
}
