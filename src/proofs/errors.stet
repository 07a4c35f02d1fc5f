part of errors

pub proof fn rounding_is_near(
  cell: Cell,
  precision: Precision,
  dropped: Dropped,
  missing: Missing,
) {
  require dropped <= unit_bit(precision), missing.fits(precision)
  claim is_near(cell, rounding.rounding_of(cell, dropped, missing), precision)

  spec size = cell & ~sign_bit
  if not missing.has(cell) {
    prove size <= 0x7ff0_0000_0000_0000 or precision is :float32 and size <= 0x7f80_0000_0000_0000
    match precision {
      :float32 => {
        prove is_near(cell, rounding.nearest(cell, dropped), :float32) by bits
      }
      :float64 => {
        prove is_near(cell, rounding.nearest(cell, dropped), :float64) by bits
      }
    }
  }
}

proof fn has_parts(cell: Cell, precision: Precision) {
  claim magnitude(Int(cell & ~sign_bit), precision)
      == Int(significand(cell, precision)) * 2.power(Int(scale(cell, precision))) by {
    cases precision
  }

  claim rounding.spacing(Int(cell & ~sign_bit), precision)
      == 2.power(Int(scale(cell, precision))) by {
    cases precision
  }
}

proof fn moves_by_steps(cell: Cell, near: Cell, precision: Precision) {
  require is_near(cell, near, precision)
  claim distance(cell, near, precision)
    == Int(steps(cell, near)) * 2.power(Int(scale(cell, precision)))

  spec unit = rounding.exponent_unit(precision)
  spec size = Int(cell & ~sign_bit)
  spec to = Int(near & ~sign_bit)
  spec floor = size / unit * unit
  prove floor <= to <= floor + unit
      and floor / unit == size / unit
      and Int(steps(cell, near)) == (to - size).abs() by {
    cases precision
  }

  rounding.is_evenly_spaced(floor, size, precision)
  rounding.is_evenly_spaced(floor, to, precision)
  has_parts(cell, precision)
}

proof fn normalizes(count: u64, shift: Int, precision: Precision) {
  require 0 < count <= u64(1) << unit_bit(precision), 0 <= shift < 64

  spec most = count.leading_zeros() - precision.exponent_bits
  spec unit = u64(1) << unit_bit(precision)
  claim if shift <= most { Int(count) << shift < 2 * Int(unit) }
  claim if shift == most { Int(count) << shift >= Int(unit) }
}

proof fn error_is_exact(cell: Cell, near: Cell, precision: Precision) {
  require is_near(cell, near, precision)
  claim magnitude(Int(error(cell, near, precision)), precision) == distance(cell, near, precision)

  moves_by_steps(cell, near, precision)
  spec found = error(cell, near, precision)
  has_parts(found, precision)
  if near != cell {
    spec count = steps(cell, near)
    spec power = Int(scale(cell, precision))
    spec shift = min(count.leading_zeros() - precision.exponent_bits, power)
    spec unit = rounding.exponent_unit(precision)
    normalizes(count, shift, precision)
    prove Int(found) == (Int(count) << shift) + (power - shift) * unit
    prove found < sign_bit
      and Int(scale(found, precision)) == power - shift
      and Int(significand(found, precision)) == Int(count) << shift

    shift_is_power(shift)
    power_of_sum(2, shift, Int(scale(found, precision)))
  }
}

proof fn relative_is_exact(cell: Cell, near: Cell, precision: Precision) {
  require is_near(cell, near, precision)
  claim relative_error(cell, near, precision) == relative_distance(cell, near, precision)

  moves_by_steps(cell, near, precision)
  has_parts(cell, precision)
  if near != cell {
    cancels(
      Int(steps(cell, near)) * whole,
      Int(significand(cell, precision)),
      2.power(Int(scale(cell, precision))),
    )
  }
}

proof fn cancels(above: Int, below: Int, factor: Int) {
  require above >= 0, below > 0, factor > 0
  claim (above * factor).ceil_div(below * factor) == (above + below - 1) / below
}

proof fn sorts_by_bits(a: Cell, b: Cell, precision: Precision) {
  claim magnitude(Int(max(a, b)), precision)
    == max(magnitude(Int(a), precision), magnitude(Int(b), precision))

  rounding.magnitudes_rise(Int(min(a, b)), Int(max(a, b)), precision)
}

proof fn shifts_down(count: Int, most: Int, power: Int, known: Int) {
  require 0 <= most < 1 << 63, power >= 0, known >= 0
  require 0 <= count <= most >> min(max(power, known) - known, 63)
  claim count * 2.power(power) <= most * 2.power(known)

  if power > known and count > 0 {
    shift_is_power(power - known)
    power_of_sum(2, power - known, known)
  }
}

proof fn coarse_is_safe(errors: Errors, cell: Cell, near: Cell, precision: Precision) {
  require is_near(cell, near, precision), not is_suspect(errors, cell, near, precision)

  spec count = Int(steps(cell, near))
  spec size = Int(significand(cell, precision))
  claim count * whole <= size * errors.relative
}

proof fn only_suspects_set_records(errors: Errors, cell: Cell, near: Cell, precision: Precision) {
  require is_near(cell, near, precision)
  claim is_suspect(errors, cell, near, precision) or errors.covers(cell, near, precision)

  if not is_suspect(errors, cell, near, precision) {
    spec largest = errors.largest
    moves_by_steps(cell, near, precision)
    has_parts(largest, precision)
    shifts_down(
      Int(steps(cell, near)),
      Int(significand(largest, precision)),
      Int(scale(cell, precision)),
      Int(scale(largest, precision)),
    )
    rounding.magnitudes_rise(Int(largest & ~sign_bit), Int(largest), precision)
    coarse_is_safe(errors, cell, near, precision)
    relative_is_exact(cell, near, precision)
  }
}
