test "NaNs and infinities are always missing, and nothing else is" (
  precision: Precision,
  bits: u64,
) {
  cell = bits >> (64 - precision.bits()) << (64 - precision.bits())
  expect Missing.new(precision).has(cell) == (not precision.number(cell).is_finite())
  for number in [F64.nan(), F64.infinity(), -F64.infinity()] {
    expect Missing.new(precision).has(precision.cell(number))
  }
}

test "markers and limits are compared as numbers" {
  precision = each(Precision.all)
  var missing = Missing.new(precision)
  missing.add_marker(precision.cell(0.0))
  missing.add_marker(precision.cell(7.0))
  missing.add_below(precision.cell(-5.0))
  missing.add_above(precision.cell(100.0))

  cells = [-5.01, -5.0, -0.0, 0.0, 1e-30, 7.0, -0.7, 100.0, 100.01].map(x => precision.cell(x))
  expected = [true, false, true, true, false, true, false, false, true]
  expect cells.map(cell => missing.has(cell)) == expected

  var masks = List.filled(cells.size, u64(5))
  missing.mask_present(cells, edit masks)
  expect masks == expected.map(is_missing => if is_missing { 0 } else { all_ones })
}
