import ./cut { Share }
import ./field { Field }
import ./floats { Precision }
import ./missing { Missing }
import ./samples { bytes_of_numbers }
import ./subject { Axis }

fn laid_out(numbers: [F64], precision: Precision, markers: [F64]) -> (Input, Subject) {
  bytes = bytes_of_numbers(numbers, precision)
  field = Field { precision, start: 0, slab_cells: numbers.size, slabs: 1, slab_stride: bytes.size }
  var missing = Missing.new(precision)
  for marker in markers { missing.add_marker(precision.cell(marker)) }
  (Input.of(bytes), Subject { field, missing, axis: Axis { stride: 1, length: 1 } })
}

// Tries each width in turn, on all the cells at once.
fn plain_fewest(input: Input, subject: Subject, bounds: [Bound], start: FractionBits) -> Trial {
  precision = subject.field.precision
  for kept in start..=precision.fraction_bits {
    var rounded = copy input.held, errors = Errors {}
    dropped = rounding.dropped_bits(precision, kept)
    rounding.round_cells(edit rounded, precision, dropped, subject.missing)
    errors.add_cells(input.held, rounded, precision)
    if are_met(bounds, errors, precision) { return Trial { kept, errors } }
  }

  panic("with every bit, nothing moves")
}

test "the fewest bits win, even if more would break the bound" {
  // With one bit, 45 would be the marker, so it stays. With three it goes to 44.
  (input, subject) = laid_out([32.0, 45.0], each(Precision.all), [48.0])
  expect fewest_within(input, subject, [:absolute(0.5)], 0) == Trial { kept: 1 }
  expect fewest_within(input, subject, [:absolute(0.5)], 3) == Trial { kept: 5 }
}

test "a width that one cell needs is tried again on the cells that met a narrower one" {
  // The first meets the bound with 2 bits and with 5, and the second with 3 or more.
  var numbers = List.filled(3000, 32.0)
  (first, second) = each((0, 2999), (2999, 0), (1500, 1501), (700, 1900))
  (numbers[first], numbers[second]) = (45.0, 36.0)
  (input, subject) = laid_out(numbers, each(Precision.all), [48.0])
  simulate(() => {
    expect fewest_within(input, subject, [:absolute(0.5)], 2, chunk_bytes: 8) == Trial { kept: 5 }
  })
}

test "a variable with no cells keeps its width" {
  (input, subject) = laid_out([], :float32, [])
  expect fewest_within(input, subject, [:absolute(0.0)], 2) == Trial { kept: 2 }
}

test "agrees with trying each width in turn" (precision: Precision, start: u8, seed: u32) {
  // A few cells stand out, and the markers are values that they round to.
  var rng = random.new(seed), numbers = List.filled(1 + rng.below(600), 64.0)
  for _ in 0..rng.below(8) {
    numbers[rng.below(numbers.size)] = F64(rng.below(1024)) / 8.0
  }

  markers = List.filled_by(rng.below(12), _ => F64(4 * rng.below(32)))
  bounds: List<Bound> = List.filled_by(rng.below(3), _ => if rng.chance(0.5) {
    :absolute(F64(rng.below(24)) / 8.0)
  } else {
    :relative(Share { millionths: rng.below(50_000) })
  })

  (input, subject) = laid_out(numbers, precision, markers)
  expect fewest_within(input, subject, bounds, start % 6, chunk_bytes: 8 << rng.below(8))
    == plain_fewest(input, subject, bounds, start % 6)
}
