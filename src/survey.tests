import random
import ./bounds { Bound, MaxError }
import ./cut { Share }
import ./floats { Precision }
import ./missing { Missing }
import ./netcdf { Value }
import ./request { Mistake, Width }
import ./samples {
  Sample, climate_file, header_of, mixed_file, netcdf_file, signal_and_noise, usual,
}

fn plans_for(file: [u8], request: Request = usual) -> List<Plan> {
  Survey.new(header_of(file), request).plans_from_full_count(Input.of(copy file))
}

fn outcome(
  numbers: [F64],
  precision: Precision = :float32,
  request: Request = usual,
) -> (Reason, Int) {
  sample = Sample {
    name: "a",
    dimensions: [0, 1],
    numbers,
    precision,
    attributes: [("_FillValue", :numbers([-999.0]))],
  }

  plan = plans_for(netcdf_file([("x", numbers.size), ("z", 1)], [sample]), request)[0]
  (plan.reason, plan.kept)
}

test "the cut falls where the noise starts" {
  real_bits = each(1, 5, 12)
  expect outcome(signal_and_noise(3000, real_bits), each(Precision.all)) == (:share, real_bits)
}

test "a variable with enough information is cut, even to no bits" {
  // Only the exponent is predictable.
  var numbers = signal_and_noise(3000, 0)
  for edit number in numbers[1500..] { number *= 2.0 }
  expect outcome(numbers, each(Precision.all)) == (:share, 0)

  nothing = Request { share: Share { millionths: 0 } }
  expect outcome(signal_and_noise(3000, 5), request: nothing) == (:share, 0)
}

test "noise is left exact at any share, unless the user chooses a width" (
  share: Share,
  precision: Precision,
) {
  noise = signal_and_noise(3000, 0)
  expect outcome(noise, precision, Request { share }) == (:exact(:noise), precision.fraction_bits)
  widths: Map<Text, Width> = Map.of_pairs([("a", Width.bits(0))])
  expect outcome(noise, precision, Request { share, widths }) == (:chosen, 0)
}

type FewCells = Int where 0 <= it <= 5
type FewSteps = Int where 1 <= it <= 4

test "noise stays exact, however it's repeated and whatever a few of its cells hold" (
  seed: u32,
  steps: FewSteps,
  odd_cells: FewCells,
  odd: F32,
  precision: Precision,
  share: Share,
  ceiling: FractionBits?,
) {
  var rng = random.new(seed)
  mean = [0.0, 288.0][rng.below(2)]
  var stations = List.filled_by(5000, _ => mean + rng.normal())
  stations[rng.below(5000 - odd_cells)..][..odd_cells].fill(F64(odd))
  numbers = List.filled_by(steps * 5000, i => stations[i % 5000])
  expect outcome(numbers, precision, Request { share, ceiling }).1 == precision.fraction_bits
}

type Short = Int where 1 <= it <= 100

test "a short variable stays exact, however smooth it is" (
  cells: Short,
  percent_growth: u8,
  precision: Precision,
  share: Share,
  ceiling: FractionBits?,
) {
  numbers = List.filled_by(cells, i => 10.0 * (1.0 + F64(percent_growth % 20) / 100.0).powi(i))
  expect outcome(numbers, precision, Request { share, ceiling })
    == (:exact(:too_few_pairs), precision.fraction_bits)
}

test "a smaller share keeps fewer bits" {
  half = Request { share: Share { millionths: 450_000 } }
  expect outcome(signal_and_noise(3000, 10), request: half) == (:share, 5)
}

test "a coastline isn't information" {
  var numbers = signal_and_noise(3000, 0)
  numbers[500..1500].fill(each(-999.0, F64.nan()))
  expect outcome(numbers) == (:exact(:noise), 23)
}

test "a variable with nothing to measure is left exact" {
  expect outcome(List.filled(2000, 273.15)) == (:exact(:constant), 23)
  expect outcome(List.filled(2000, -999.0)) == (:exact(:too_few_pairs), 23)
  expect outcome([273.15], :float64) == (:exact(:too_few_pairs), 52)
  expect outcome(List.filled(100, 273.15)) == (:exact(:too_few_pairs), 23)
  expect outcome(List.filled(101, 273.15)) == (:exact(:constant), 23)
  expect outcome(signal_and_noise(1000, 0)) == (:exact(:too_few_pairs), 23)
  expect outcome(signal_and_noise(1001, 0)) == (:exact(:noise), 23)
}

fn missing_by(own: [(Text, Value)], of_file: [(Text, Value)], precision: Precision) -> Missing {
  sample = Sample { name: "a", dimensions: [0], numbers: [1.0], precision, attributes: own }
  plans_for(netcdf_file([("x", 1)], [sample], attributes: of_file))[0].missing
}

// Gives each of the attributes that can mark cells a value, or leaves it out.
fn marking(values: [Value?; 5]) -> List<(Text, Value)> {
  var attributes = List<(Text, Value)>()
  for at, name in ["missing_value", "_FillValue", "valid_min", "valid_max", "valid_range"] {
    if values[at] is some(value) { attributes.push((name, value)) }
  }

  attributes
}

test "the file's missing_value stands in for a variable's, and nothing else of the file's does" (
  own: [Value?; 5],
  of_file: [Value?; 5],
  precision: Precision,
) {
  var as_own = copy own
  as_own[0] = own[0] else of_file[0]
  expect missing_by(marking(own), marking(of_file), precision)
    == missing_by(marking(as_own), [], precision)
}

test "cells are paired along the last dimension, or the one that's asked for" {
  // Each column is smooth, and has nothing to do with the next.
  columns = List.filled_by(4, seed => signal_and_noise(1000, 20, seed))
  numbers = List.filled_by(4000, i => columns[i % 4][i / 4])
  file = netcdf_file(
    [("time", 0), ("x", 4), ("y", 2)],
    [Sample { name: "a", dimensions: [0, 1], numbers }],
    records: 1000,
  )
  (along, used, count): (Text?, Text, Int) =
    each((none, "x", 3000), ("y", "x", 3000), ("time", "time", 3996))
  evidence = plans_for(file, Request { ..usual, along })[0].evidence
  expect evidence.along == used and evidence.pairs == count
  expect (evidence.profile.bits[9].real > 500_000_000) == (used == "time")
}

test "the grid is left exact, unless the user chooses a width" {
  expect plans_for(mixed_file()).map(plan => (plan.reason, plan.kept))
    == [(:exact(:too_few_pairs), 23), (:exact(:grid), 52), (:exact(:too_few_pairs), 52)]
  widths: Map<Text, Width> = Map.of_pairs([("a", Width.bits(3)), ("x", :bits(40)), ("b", :all)])
  expect plans_for(mixed_file(), Request { ..usual, widths }).map(plan => (plan.reason, plan.kept))
    == [(:chosen, 3), (:chosen, 40), (:chosen, 52)]
}

test "a guess from any width makes no difference to a bounded plan" {
  file = climate_file()
  (input, header) = (Input.of(copy file), header_of(file))
  bound = Bound.absolute(each(1.0, 0.001, 0.0))
  request = Request { ..usual, max_errors: [MaxError { variable: none, bound }] }
  other = Request {
    ..request,
    widths: Map.of_pairs([("air", each(Width.all, :bits(0), :bits(4)))]),
  }

  guesses = Survey.new(header, other).plans_from_sample(input)
  expect Survey.new(header, request).plans_from_full_count(input, guesses)
    == plans_for(file, request)
}

test "a ceiling lowers a cut that's over it, and no other" {
  (ceiling, kept): (FractionBits, Int) = each((0, 0), (11, 11), (12, 12), (13, 12), (52, 12))
  expect outcome(signal_and_noise(3000, 12), each(Precision.all), Request { ..usual, ceiling })
    == (:share, kept)
}

test "a ceiling leaves the grid, a chosen width and a variable with no information alone" {
  request = Request { ..usual, ceiling: 2 }
  expect outcome(signal_and_noise(3000, 0), request: request) == (:exact(:noise), 23)
  expect outcome(List.filled(2000, 273.15), request: request) == (:exact(:constant), 23)
  expect plans_for(mixed_file(), request) == plans_for(mixed_file())

  (width, kept): (Width, Int) = each((:bits(1), 1), (:bits(9), 9), (:all, 23))
  chosen = Request { ..request, widths: Map.of_pairs([("a", width)]) }
  expect outcome(signal_and_noise(3000, 12), request: chosen) == (:chosen, kept)
}

test "a ceiling never adds a bit, and only a bound takes a cut over it" (
  ceiling: FractionBits,
  share: Share,
  bound: Share?,
) {
  file = climate_file()
  var request = Request { share }
  if bound is some(most) {
    request.max_errors = [MaxError { variable: none, bound: :relative(most) }]
  }

  free = plans_for(file, request)
  for number, plan in plans_for(file, Request { ..request, ceiling }) {
    expect plan.kept <= free[number].kept
    if free[number].kept <= ceiling or plan.reason is not :share {
      expect plan == free[number]
    } else if bound is none {
      expect plan == Plan { ..free[number], kept: ceiling, lowered_from: free[number].kept }
    } else {
      widths: Map<Text, Width> = Map.of_pairs([(plan.name, Width.bits(ceiling))])
      chosen = plans_for(file, Request { ..request, widths })[number]
      expect (plan.kept, plan.errors) == (chosen.kept, chosen.errors)
    }
  }
}

// Otherwise whatever was written by the guess would be written again.
test "a guess is under the ceiling too" {
  file = climate_file()
  survey = Survey.new(header_of(file), Request { ..usual, ceiling: 2 })
  expect survey.plans_from_sample(Input.of(copy file)).map(plan => plan.kept) == [52, 2, 2, 2, 2]
}

test "a request that doesn't fit the file is refused" {
  file = mixed_file()
  expect plans_for(file, Request { ..usual, along: "z" }) fails Mistake.no_dimension("z")
  expect plans_for(file, Request {
    ..usual,
    widths: Map.of_pairs([("flag", Width.all)]),
  }) fails Mistake.no_variable("flag")

  expect plans_for(file, Request {
    ..usual,
    widths: Map.of_pairs([("a", Width.bits(24))]),
  }) fails Mistake.too_wide("a")
}
