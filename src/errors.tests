import big { Integer }
import random
import ./floats { FractionBits }
import ./missing { Missing }
import ./rounding
import ./samples { bytes_of_numbers }

fn rounded_at(kept: FractionBits, cells: [u8], precision: Precision) -> List<u8> {
  var rounded = copy cells
  dropped = rounding.dropped_bits(precision, kept)
  rounding.round_cells(edit rounded, precision, dropped, Missing.new(precision))
  rounded
}

fn figures(cells: [u8], precision: Precision, kept: FractionBits) -> (Int, F64, Int) {
  var errors = Errors {}
  errors.add_cells(cells, rounded_at(kept, cells, precision), precision)
  (errors.moved, precision.number(errors.largest), errors.relative)
}

test "the largest errors of each kind may come from different cells" {
  precision = each(Precision.all)
  expect figures(bytes_of_numbers([-1.25, 1000.0, 8.0], precision), precision, 0)
    == (2, 24.0, 200_000)
}

test "a relative error is rounded up, however little it's over" {
  expect figures(bytes_of_numbers([1.25.nextafter(2.0)], :float64), :float64, 0).2 == 200_001
  expect figures(bytes_of_numbers([1.0.nextafter(2.0)], :float64), :float64, 51)
    == (1, F64.epsilon(), 1)
}

test "cells that stay have no error" {
  precision = each(Precision.all)
  numbers = [0.0, -0.0, F64.nan(), -F64.infinity(), precision.number(precision.largest()), 2.0]
  cells = bytes_of_numbers(List.filled_by(200, i => numbers[i % numbers.size]), precision)
  expect figures(cells, precision, 0) == (0, 0.0, 0)
}

test "the smallest number goes to zero, which is all of it" {
  precision = each(Precision.all)
  smallest = precision.number(u64(1) << (64 - precision.bits()))
  expect figures(bytes_of_numbers([-smallest], precision), precision, 3) == (1, smallest, whole)
}

// Every double is a whole number of these units.
fn in_units(number: F64) -> Integer {
  (fraction, exponent) = number.frexp()
  (Integer.from_float(fraction.ldexp(53)) else panic("not finite")).shl(exponent + 1074)
}

test "agrees with arithmetic on big integers" (precision: Precision, width: u8, seed: u32) {
  var rng = random.new(seed)
  kept = Int(width) % (precision.fraction_bits + 1)

  // The cells are near the bottom of the range, the middle or the top, and may have few digits.
  top = if precision is :float32 { 127 } else { 1023 }
  exponent = [-top - rng.below(20), rng.below(9), top - 3][rng.below(3)]
  (spread, digits) = (1 + rng.below(3), 1 + rng.below(52))
  numbers = List.filled_by(rng.below(300), _ => {
    (2.0 * rng.float() - 1.0).ldexp(digits).round().ldexp(exponent - digits + rng.below(spread))
  })

  cells = bytes_of_numbers(numbers, precision)
  rounded = rounded_at(kept, cells, precision)
  var moved = 0, largest = in_units(0.0), relative = 0
  for i in 0..numbers.size {
    before = in_units(precision.number(precision.load(cells, i)))
    distance = in_units(precision.number(precision.load(rounded, i))).sub(before).abs()
    if distance.is_zero() { continue }
    moved += 1
    if distance.compare(largest) > 0 { largest = copy distance }
    share = distance.mul_int(1_000_000).div_rounded(before.abs(), :ceiling)?.to_int()
    relative = max(relative, share else panic("a zero has moved"))
  }

  found = figures(cells, precision, kept)
  expect (found.0, in_units(found.1), found.2) == (moved, largest, relative)
}
