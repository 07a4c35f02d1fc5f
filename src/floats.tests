test "a cell has the float's bits at its top" {
  expect Precision.float32.cell(-1.5) == 0xbfc0_0000_0000_0000
  expect Precision.float64.cell(-1.5) == 0xbff8_0000_0000_0000
  expect Precision.float32.number(Precision.float32.largest()) == F64(F32.max_value())
  expect Precision.float64.number(Precision.float64.largest()) == F64.max_value()
}

test "ranks sort as the numbers do" (precision: Precision, a: F64, b: F64) {
  if a.is_nan() or b.is_nan() { return }
  (first, second) = (precision.cell(a), precision.cell(b))
  expect (rank(first) < rank(second)) == (precision.number(first) < precision.number(second))
}
