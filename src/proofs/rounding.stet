part of rounding

proof fn nearest_is_its_own(cell: Cell, dropped: Dropped) {
  claim nearest(nearest(cell, dropped), dropped) == nearest(cell, dropped) by bits
}

// The distance from one bit pattern's number to the next one's.
pub spec fn spacing(bits: Int, precision: Precision) -> Int {
  claim result > 0

  2.power(max(bits / exponent_unit(precision) - 1, 0))
}

pub proof fn is_evenly_spaced(from: Int, to: Int, precision: Precision) {
  require 0 <= from <= to <= (from / exponent_unit(precision) + 1) * exponent_unit(precision)
  claim magnitude(to, precision)
      == magnitude(from, precision) + (to - from) * spacing(from, precision) by {
    cases precision,
      from < exponent_unit(precision),
      to / exponent_unit(precision) == from / exponent_unit(precision)
  }
}

pub proof fn magnitudes_rise(from: Int, to: Int, precision: Precision) {
  require 0 <= from <= to
  decreases to - from
  claim magnitude(from, precision) <= magnitude(to, precision)

  if from < to { magnitudes_rise(from + 1, to, precision) }
}

proof fn nearer_end_is_nearest(
  bits: Int,
  below: Int,
  above: Int,
  near: Int,
  other: Int,
  precision: Precision,
) {
  require 0 <= below <= bits <= above, other >= 0
  require above <= (below / exponent_unit(precision) + 1) * exponent_unit(precision)
  require near == below and bits - below <= above - bits
    or near == above and above - bits <= bits - below

  spec size = magnitude(bits, precision)
  spec error = (magnitude(near, precision) - size).abs()
  claim if other <= below or other >= above { error <= (magnitude(other, precision) - size).abs() }
  claim error <= size + magnitude(other, precision)

  is_evenly_spaced(below, bits, precision)
  is_evenly_spaced(below, above, precision)
  prove error <= size - magnitude(below, precision) and error <= magnitude(above, precision) - size
  if other <= below { magnitudes_rise(other, below, precision) }
  if other >= above { magnitudes_rise(above, other, precision) }
}
