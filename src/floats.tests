test "a cell has the float's bits at its top" {
  expect Precision.float32.cell(-1.5) == 0xbfc0_0000_0000_0000
  expect Precision.float64.cell(-1.5) == 0xbff8_0000_0000_0000
  expect Precision.float32.number(Precision.float32.largest()) == F64(F32.max_value())
  expect Precision.float64.number(Precision.float64.largest()) == F64.max_value()
}

test "ranks sort as the numbers do" (precision: Precision, a: F64, b: F64) {
  if a.is_nan() or b.is_nan() { return }
  (first, second) = (precision.cell(a), precision.cell(b))
  expect (rank(first) < rank(second)) == (precision.number(first) < precision.number(second))
}

test "any float has a shortest decimal, of its own sign and no longer than the library's" (
  bits: u32,
) {
  float = F32.from_bits(bits)
  if not float.is_finite() { return }
  decimal = shortest_decimal(float)
  expect "{decimal}".to_f32()?.bits() == bits
  expect "{decimal}".size <= "{float.shortest_f64()}".size
}
