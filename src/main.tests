// These tests run the real main on a simulated machine.
import codec
import crc
import file_details
import io
import random
import sim
import tasks
import server/scenarios { CommandResult, check_all_or_nothing, read_file_bytes, run_command }
import ./end_to_end/rows { cut_after }
import ./floats { Precision }
import ./netcdf { Value }
import ./samples { Sample, climate_file, mixed_file, netcdf_file, signal_and_noise }

// Runs `scene` on a machine that has the command, and no files.
fn with_tool(scene: fn()) { scenarios.run(main, autostart: false, scene) }

// The same, with this file as in.nc.
fn with_input(file: [u8], scene: fn()) {
  with_tool(() => {
    scenarios.write_file("in.nc", file)
    scene()
  })
}

// Returns the charts of in.nc, which have to be the same from each command. Leaves it rounded in
// out.nc, which has to be what unpacking gives.
fn charts_with(options: Str) -> Text {
  measured = run_command("measure in.nc {options}")
  expect measured.exit_code == 0 and run_command("round in.nc out.nc {options}") == measured
  expect run_command("pack in.nc packed {options}").stdout.starts_with("{measured.stdout}\nPacked ")
  expect run_command("unpack packed unpacked.nc") == CommandResult {}
  expect read_file_bytes("unpacked.nc") == read_file_bytes("out.nc")
  measured.stdout
}

// Expects `round`, and `pack` and then `unpack`, to turn in.nc into this file.
fn expect_written(expected: [u8], options: Str = "") {
  _ = charts_with(options)
  expect read_file_bytes("out.nc") == expected
}

fn checksum_of(path: Str) -> u32 { crc.crc32(0, read_file_bytes(path) else panic("no {path}")) }

// A file with one variable of floats, along x.
fn file_of(name: Str, numbers: [F64], attributes: [(Text, Value)] = []) -> List<u8> {
  netcdf_file([("x", numbers.size)], [Sample { name, dimensions: [0], numbers, attributes }])
}

// The variable `wave`, which has 5 real fraction bits.
fn wave_file() -> List<u8> { file_of("wave", signal_and_noise(2000, 5)) }

fn file_with_no_floats() -> List<u8> {
  netcdf_file(
    [("x", 1)],
    [Sample { name: "flag", dimensions: [0], numbers: [1.0], precision: none }],
  )
}

fn refusal(exit_code: u8, message: Str) -> CommandResult {
  CommandResult { exit_code, stderr: "keepbits: {message}\n" }
}

test "measure charts each variable's cut" with scenarios {
  with_input(wave_file(), () => {
    expect run_command("measure in.nc").stdout
      .ends_with("Keeps 5 of 23 fraction bits, the fewest that reach 99% of the information.\n")
    expect run_command("measure in.nc --share 0.5").stdout.contains("Keeps 3 of 23")
    expect run_command("measure in.nc --keep wave=9").stdout.contains("Keeps 9 of 23")
    expect run_command("measure in.nc --keep wave=all").stdout.contains("Keeps 23 of 23")

    scenarios.write_file("mixed.nc", mixed_file())
    scenarios.write_file("flag.nc", file_with_no_floats())
    expect run_command("measure mixed.nc").stdout.count("Left exact") == 3
    expect run_command("measure flag.nc") == CommandResult { stdout: "No variable holds floats.\n" }
  })
}

// Has a fixed variable and a record variable to round, among others that have to stay as they are.
fn small_file(numbers: [F64], precision: Precision) -> List<u8> {
  attributes: List<(Text, Value)> = [("_FillValue", :numbers([-999.9]))]
  netcdf_file(
    [("time", 0), ("x", 2), ("y", 4)],
    [
      Sample { name: "fixed", dimensions: [2], numbers, precision, attributes },
      Sample { name: "x", dimensions: [1], numbers: [0.1, 0.2], precision },
      Sample { name: "flag", dimensions: [0], numbers: [1.0, 3.0], precision: none },
      Sample { name: "moving", dimensions: [0, 1], numbers, precision, attributes },
    ],
    records: 2,
  )
}

const three_bits = "--keep fixed=3 --keep moving=3"

test "round changes the values, and nothing else in the file" with scenarios {
  precision = each(Precision.all)
  original = small_file([8.5, -999.9, -9.5, 12.3], precision)
  with_input(original, () => {
    expect run_command("round in.nc out.nc {three_bits}")
      == run_command("measure in.nc {three_bits}")
    expect read_file_bytes("out.nc") == small_file([8.0, -999.9, -10.0, 12.0], precision)
    expect read_file_bytes("in.nc") == original
  })
}

// A variable of a generated file. With no precision, it holds integers.
data Layout { precision: Precision?, has_records: Bool, dimension: u8, width: u8 }

// These give slabs that are tiny, that cross a block, and that cross a part of the output.
const lengths = [1, 3, 257, 4097, 11_001]

// Scales by a power of two, and lets the processor round. It shares no code with the program.
fn plain_rounded(number: F64, kept: Int) -> F64 {
  if number == -999.9 { return number }
  scale = kept + 1 - number.frexp().1
  number.ldexp(scale).round_half_even().ldexp(-scale)
}

test "in any layout, round and unpack write what a plain version does" (
  layouts: [Layout; 4],
  seed: u32,
) with scenarios {
  set_time_limit(120s)
  var rng = random.new(seed), before = List<Sample>(), after = List<Sample>(), options = ""
  records = 1 + rng.below(3)
  for number, layout in layouts {
    id = Int(layout.dimension) % lengths.size
    var sample = Sample {
      name: "v{number}",
      dimensions: if layout.has_records { [0, 1 + id] } else { [1 + id] },
      numbers: List.filled(lengths[id] * if layout.has_records { records } else { 1 }, 7.0),
      precision: layout.precision,
      attributes: [("_FillValue", :numbers([-999.9]))],
    }

    var rounded = copy sample
    if layout.precision is some(precision) {
      kept = 1 + Int(layout.width) % precision.fraction_bits
      for edit cell in sample.numbers {
        cell = if rng.chance(0.2) {
          -999.9
        } else {
          precision.number(precision.cell(600.0 * rng.float() - 300.0))
        }
      }

      rounded.numbers = sample.numbers.map(cell => plain_rounded(cell, kept))
      options.add(" --keep {sample.name}={kept}")
    }

    before.push(sample)
    after.push(rounded)
  }

  var dimensions: List<(Text, Int)> = [("time", 0)]
  for length in lengths { dimensions.push(("x{length}", length)) }
  version = u8([1, 2, 5][rng.below(3)])
  expected = crc.crc32(0, netcdf_file(dimensions, after, records, version))
  with_input(netcdf_file(dimensions, before, records, version), () => {
    expect run_command("round in.nc rounded.nc{options}").exit_code == 0
    expect run_command("pack in.nc packed{options}").exit_code == 0
    expect run_command("unpack packed unpacked.nc") == CommandResult {}
    expect checksum_of("rounded.nc") == expected and checksum_of("unpacked.nc") == expected
  })
}

test "rounding again at the width that was measured changes nothing" with scenarios {
  with_input(wave_file(), () => {
    expect run_command("round in.nc once.nc").exit_code == 0
    expect run_command("round once.nc twice.nc --keep wave=5").exit_code == 0
    expect read_file_bytes("once.nc") != read_file_bytes("in.nc")
    expect read_file_bytes("twice.nc") == read_file_bytes("once.nc")
  })
}

test "pack and unpack give the same file as round" with scenarios {
  (file, options): (List<u8>, Text) = each(
    (wave_file(), ""),
    (wave_file(), "--share 50%"),
    (mixed_file(), "--keep a=0"),
    (file_with_no_floats(), ""),
  )

  with_input(file, () => { _ = charts_with(options) })
}

test "noise is left exact, and --keep still charts it" with scenarios {
  var rng = random.new(1)
  numbers = List.filled_by(1025, _ => {
    bits = 0x4347_0000 + (rng.below(2) << 16) + (rng.below(128) << 8) + rng.below(128)
    F64(F32.from_bits(u32(bits)))
  })

  file = netcdf_file([("station", 1025)], [Sample { name: "tas", dimensions: [0], numbers }])
  with_input(file, () => {
    expect run_command("round in.nc out.nc").stdout == """
      tas: float32, station 1025
        Cells: 1,025. Missing: 0. Pairs of neighbors along station: 1,024.
        Left exact, since no bit does better than chance.

      """
    expect_written(file)
    expect run_command("measure out.nc --keep tas=7").stdout == """
      tas: float32, station 1025
        Cells: 1,025. Missing: 0. Pairs of neighbors along station: 1,024.
        bit             information, less 0.009153466 for chance       share so far
        sign            never changes
        exponent 1-8    never changes
        fraction 1-3    never changes
        fraction 4-7    no better than chance
        ─────────── cut ───────────────────────────────────────────────────────────
        fraction 8      never changes
        fraction 9-15   no better than chance
        fraction 16     never changes
        fraction 17-23  no better than chance
        Keeps 7 of 23 fraction bits, as --keep asks.

      """
  })
}

test "a constant with one odd cell is left exact, at any share" with scenarios {
  share = each("0", "99%", "1")
  numbers = List.filled_by(1025, i => if i == 512 { 201.0 } else { 200.2 })
  file = file_of("t", numbers)
  with_input(file, () => {
    expect run_command("measure in.nc --share {share}").stdout == """
      t: float32, x 1025
        Cells: 1,025. Missing: 0. Pairs of neighbors along x: 1,024.
        Left exact, since no bit does better than chance.

      """
    expect_written(file, "--share {share}")
  })
}

test "coordinates that only their units give away are left exact" with scenarios {
  units: List<(Text, Text)> = [
    ("lat", "degrees_north"),
    ("lon", " degreeE "),
    ("when", "days since 1850-01-01"),
    ("wind", "degrees"),
    ("age", "days"),
  ]
  samples = units.map(((name, text)) => Sample {
    name,
    dimensions: [0],
    numbers: [40.25, 41.25, 42.25, 43.25],
    attributes: [("units", :text(text))],
  })

  others = """
    lon: float32, ncol 4
      Left exact, since it describes the grid.

    when: float32, ncol 4
      Left exact, since it describes the grid.

    wind: float32, ncol 4
      Cells: 4. Missing: 0. Pairs of neighbors along ncol: 3.
      Left exact, since that's too few pairs to tell information from noise.

    age: float32, ncol 4
      Cells: 4. Missing: 0. Pairs of neighbors along ncol: 3.
      Left exact, since that's too few pairs to tell information from noise.

    """
  with_input(netcdf_file([("ncol", 4)], samples), () => {
    expect run_command("measure in.nc").stdout
      == "lat: float32, ncol 4\n  Left exact, since it describes the grid.\n\n{others}"
    expect run_command("measure in.nc --keep lat=3").stdout == """
      lat: float32, ncol 4
        Cells: 4. Missing: 0. Pairs of neighbors along ncol: 3.
        bit             information, less 1.000000000 for chance       share so far
        sign            never changes
        exponent 1-8    never changes
        fraction 1-3    never changes
        ─────────── cut ───────────────────────────────────────────────────────────
        fraction 4-5    no better than chance
        fraction 6-23   never changes
        Keeps 3 of 23 fraction bits, as --keep asks.

      {others}
      """
  })
}

test "the columns of an unstructured grid don't move" with scenarios {
  (units, first): (Text, F64) = each(("degrees_north", -90.0), ("days since 1850-01-01", 60_000.0))
  numbers = List.filled_by(48_602, i => first + 0.0037 * F64(i))
  column = Sample { name: "a", dimensions: [0], numbers, attributes: [("units", :text(units))] }
  file = netcdf_file([("ncol", numbers.size)], [column])
  with_input(file, () => { expect_written(file) })
}

test "a float marker marks its own value and its decimal, but not the next double" with scenarios {
  (own, next) = (F64(F32(44.8)), F64.from_bits(0x4046_6666_6666_6667))
  sst = Sample {
    name: "sst",
    dimensions: [0],
    numbers: [10.0, 11.0, 44.8, 44.8, 12.0, own, 13.0, next, 14.0],
    precision: :float64,
    attributes: [("missing_value", :floats([44.8]))],
  }

  rounded = Sample { ..sst, numbers: [10.0, 12.0, 44.8, 44.8, 12.0, own, 12.0, 48.0, 14.0] }
  heading = "sst: float64, x 9\n  Cells: 9. Missing: 3. Pairs of neighbors along x: 3.\n"
  with_input(netcdf_file([("x", 9)], [sst]), () => {
    chart = run_command("round in.nc out.nc --keep sst=2").stdout
    expect chart.starts_with(heading)
    expect chart.ends_with("  Keeps 2 of 52 fraction bits, as --keep asks.\n")
    expect run_command("measure out.nc").stdout
      == "{heading}  Left exact, since that's too few pairs to tell information from noise.\n"
    expect_written(netcdf_file([("x", 9)], [rounded]), "--keep sst=2")
  })
}

// Expects a sea with 4 real bits to be cut there, and its 6,000 cells of land to be left alone.
fn expect_land_left_out(
  land: F64,
  precision: Precision,
  attributes: [(Text, Value)],
  of_file: [(Text, Value)] = [],
) {
  var numbers = signal_and_noise(20_000, 4).map(number => precision.number(precision.cell(number)))
  numbers[7000..13_000].fill(land)
  sst = Sample { name: "sst", dimensions: [0], numbers, precision, attributes }
  rounded = Sample {
    ..sst,
    numbers: numbers.map(n => if n == land { n } else { plain_rounded(n, 4) }),
  }

  with_input(netcdf_file([("x", 20_000)], [sst], attributes: of_file), () => {
    chart = run_command("measure in.nc").stdout
    expect chart.contains("Missing: 6,000.") and chart.contains("Keeps 4 of")
    expect_written(netcdf_file([("x", 20_000)], [rounded], attributes: of_file))
  })
}

test "a double's land of -999.9 is marked by the float -999.9" with scenarios {
  attribute: Text = each("missing_value", "_FillValue")
  expect_land_left_out(-999.9, :float64, [(attribute, :floats([-999.9]))])
}

test "land is marked by the file's own missing_value" with scenarios {
  (land, precision): (F64, Precision) = each((-9999.0, :float32), (-999.9, :float64))
  expect_land_left_out(land, precision, [], of_file: [("missing_value", :floats([F32(land)]))])
}

test "a missing_value of a variable's own replaces the file's, and a _FillValue doesn't"
    with scenarios {
  bare = Sample { name: "bare", dimensions: [0], numbers: [10.0, 11.0, 1000.0, 12.0, 13.0, 14.0] }
  samples = [
    bare,
    Sample { ..bare, name: "own", attributes: [("missing_value", :floats([14.0]))] },
    Sample { ..bare, name: "filled", attributes: [("_FillValue", :floats([14.0]))] },
  ]

  file = netcdf_file([("x", 6)], samples, attributes: [("missing_value", :floats([1000.0]))])
  with_input(file, () => {
    expect run_command("measure in.nc").stdout == """
      bare: float32, x 6
        Cells: 6. Missing: 1. Pairs of neighbors along x: 3.
        Left exact, since that's too few pairs to tell information from noise.

      own: float32, x 6
        Cells: 6. Missing: 1. Pairs of neighbors along x: 4.
        Left exact, since that's too few pairs to tell information from noise.

      filled: float32, x 6
        Cells: 6. Missing: 2. Pairs of neighbors along x: 2.
        Left exact, since that's too few pairs to tell information from noise.

      """
  })
}

const air_file: [u8] = embed "../test/data/air.nc"
const sea_file: [u8] = embed "../test/data/sea.nc"

test "--errors reports how far the values move" with scenarios {
  with_input(air_file, () => {
    expect charts_with("--errors") == """
      {cut_after(5, rows.air)}
        Keeps 5 of 23 fraction bits, the fewest that reach 99% of the information.
        Cells moved: 272. Largest error: 2.00e+00. Largest relative error: 0.9853%.

      """
  })
}

test "--errors adds a line to each chart that has a width, and changes no file" with scenarios {
  with_input(climate_file(), () => {
    plain = charts_with("--keep sea=all")
    written = [checksum_of("out.nc"), checksum_of("packed")]
    lines = charts_with("--keep sea=all --errors").split('\n').list()
    expect [checksum_of("out.nc"), checksum_of("packed")] == written
    expect lines.filter(line => not line.starts_with("  Cells moved: ")).join("\n") == plain
    for i in 1..lines.size {
      expect lines[i].starts_with("  Cells moved: ") == lines[i - 1].starts_with("  Keeps ")
    }
  })
}

test "every bound is met, and the rounded file needs just those bits" with scenarios {
  with_input(air_file, () => {
    expect charts_with("--max-error tas=0.1 --max-error tas=1%") == """
      {cut_after(10, rows.air)}
        Keeps 10 of 23 fraction bits, raised from 5 to stay within --max-error.
        Cells moved: 272. Largest error: 6.23e-02. Largest relative error: 0.0311%.

      """
    expect run_command("measure out.nc --keep tas=0 --max-error tas=0").stdout == """
      {cut_after(10, rows.rounded_air)}
        Keeps 10 of 23 fraction bits, raised from 0 to stay within --max-error.
        Cells moved: 0. Largest error: 0.00e+00. Largest relative error: 0.0000%.

      """
  })
}

test "a bound on every variable leaves the exact ones as they are" with scenarios {
  with_input(sea_file, () => {
    expect charts_with("--max-error 2% --max-error sal=1e-2") == """
      x: float32, x 256
        Left exact, since it describes the grid.

      {cut_after(9, rows.salinity)}
        Keeps 9 of 52 fraction bits, raised from 4 to stay within --max-error.
        Cells moved: 256. Largest error: 7.81e-03. Largest relative error: 0.0846%.

      {cut_after(5, rows.sea_ice)}
        Keeps 5 of 23 fraction bits, raised from 4 to stay within --max-error.
        Cells moved: 216. Largest error: 4.95e-01. Largest relative error: 1.3474%.

      flat: float32, x 256
        Cells: 256. Missing: 0. Pairs of neighbors along x: 255.
        Left exact, since it never changes.

      """
  })
}

test "a cell in no pair counts, and an error may equal its bound" with scenarios {
  fill: List<(Text, Value)> = [("_FillValue", :floats([1000.0]))]
  numbers = List.filled(10, 40.25) + List.filled(11, 48.25) + [1000.0, 600.25, 1000.0]
  rounded = List.filled(10, 40.0) + List.filled(11, 48.0) + [1000.0, 608.0, 1000.0]
  with_input(file_of("h", numbers, fill), () => {
    expect charts_with("--keep h=2 --max-error h=7.75") == """
      h: float32, x 24
        Cells: 24. Missing: 2. Pairs of neighbors along x: 20.
        bit             information, less 0.468657464 for chance       share so far
        sign            never changes
        exponent 1-8    never changes
        fraction 1      0.289619 ██████████▌                               50.0000%
        fraction 2      0.289619 ██████████▌                              100.0000%
        fraction 3-4    never changes
        ─────────── cut ───────────────────────────────────────────────────────────
        fraction 5-23   never changes
        Keeps 4 of 23 fraction bits, raised from 2 to stay within --max-error.
        Cells moved: 22. Largest error: 7.75e+00. Largest relative error: 1.2912%.

      """
    expect read_file_bytes("out.nc") == file_of("h", rounded, fill)
  })
}

test "a width meets a bound if its cells stay exact, though a wider one wouldn't" with scenarios {
  file =
    file_of("w", List.filled(12, 32.0) + List.filled(12, 45.0), [("_FillValue", :floats([48.0]))])
  with_input(file, () => {
    expect charts_with("--keep w=0 --max-error w=0.5") == """
      w: float32, x 24
        Cells: 24. Missing: 0. Pairs of neighbors along x: 23.
        bit             information, less 0.407528230 for chance       share so far
        sign            never changes
        exponent 1-8    never changes
        fraction 1      never changes
        ─────────── cut ───────────────────────────────────────────────────────────
        fraction 2      0.375203 █████████████▋                            33.3333%
        fraction 3      0.375203 █████████████▋                            66.6666%
        fraction 4      never changes
        fraction 5      0.375203 █████████████▋                           100.0000%
        fraction 6-23   never changes
        Keeps 1 of 23 fraction bits, raised from 0 to stay within --max-error.
        Cells moved: 0. Largest error: 0.00e+00. Largest relative error: 0.0000%.

      """
    expect read_file_bytes("out.nc") == file
  })
}

test "a bound that's already met only turns on the errors, for the whole file" with scenarios {
  bound = each("100%", "air=1", "time=0")
  with_input(climate_file(), () => {
    expect charts_with("--keep rain=9 --max-error {bound}") == charts_with("--keep rain=9 --errors")
  })
}

test "a wrong bound is refused, and nothing is written" with scenarios {
  command = each("measure in.nc", "round in.nc out", "pack in.nc out")
  with_input(mixed_file(), () => {
    for bound in ["0.5", "a=-1", "a=inf", "a=101%"] {
      refused = run_command("{command} --max-error {bound}")
      expect refused.exit_code == 2 and refused.stdout == ""
      expect refused.stderr.contains("--max-error")
    }

    for name in ["tas", "flag"] {
      expect run_command("{command} --max-error {name}=1%")
        == refusal(2, "--max-error: the file has no float variable {name}")
    }

    expect read_file_bytes("out") is none
  })
}

const rain_file: [u8] = embed "../test/data/rain.nc"
const ice_file: [u8] = embed "../test/data/ice.nc"

test "--max-bits lowers the variable that's over it" with scenarios {
  with_input(rain_file, () => {
    expect charts_with("--max-bits 10") == """
      {cut_after(4, rows.tas)}
        Keeps 4 of 23 fraction bits, the fewest that reach 99% of the information.

      {cut_after(10, rows.pr)}
        Keeps 10 of 23 fraction bits, lowered from 23 by --max-bits.

      """
  })
}

test "the last ceiling counts, and the errors are of what's written under it" with scenarios {
  with_input(rain_file, () => {
    expect charts_with("--max-bits 2 --max-bits 4 --errors") == """
      {cut_after(4, rows.tas)}
        Keeps 4 of 23 fraction bits, the fewest that reach 99% of the information.
        Cells moved: 256. Largest error: 3.98e+00. Largest relative error: 2.8283%.

      {cut_after(4, rows.pr)}
        Keeps 4 of 23 fraction bits, lowered from 23 by --max-bits.
        Cells moved: 71. Largest error: 8.65e-01. Largest relative error: 2.0051%.

      """
    expect run_command("measure out.nc --keep tas=4 --keep pr=4 --errors").stdout == """
      {cut_after(4, rows.rounded_tas)}
        Keeps 4 of 23 fraction bits, as --keep asks.
        Cells moved: 0. Largest error: 0.00e+00. Largest relative error: 0.0000%.

      {cut_after(4, rows.rounded_pr)}
        Keeps 4 of 23 fraction bits, as --keep asks.
        Cells moved: 0. Largest error: 0.00e+00. Largest relative error: 0.0000%.

      """
  })
}

test "--keep makes an exception to the ceiling, in either order" with scenarios {
  options = each("--keep pr=12 --max-bits 0", "--max-bits 0 --keep pr=12")
  with_input(rain_file, () => {
    expect charts_with(options) == """
      {cut_after(0, rows.tas)}
        Keeps 0 of 23 fraction bits, lowered from 4 by --max-bits.

      {cut_after(12, rows.pr)}
        Keeps 12 of 23 fraction bits, as --keep asks.

      """
  })
}

test "a ceiling that's too high for a float still lowers a double" with scenarios {
  with_input(ice_file, () => {
    expect charts_with("--share 1 --max-bits 30") == """
      {cut_after(23, rows.pr)}
        Keeps 23 of 23 fraction bits, the fewest that reach 100% of the information.

      {cut_after(30, rows.ice)}
        Keeps 30 of 52 fraction bits, lowered from 51 by --max-bits.

      """
  })
}

test "--keep can give a variable all its bits under a ceiling" with scenarios {
  with_input(ice_file, () => {
    expect charts_with("--max-bits 8 --keep ice=all") == """
      {cut_after(8, rows.pr)}
        Keeps 8 of 23 fraction bits, lowered from 23 by --max-bits.

      {cut_after(52, rows.ice)}
        Keeps 52 of 52 fraction bits, as --keep asks.

      """
  })
}

test "a lowered variable is written as --keep would write it" with scenarios {
  bits = each(0, 2)
  with_input(climate_file(), () => {
    expect charts_with("--max-bits {bits}").count("by --max-bits.") == 4
    written = [checksum_of("out.nc"), checksum_of("packed")]
    _ = charts_with("--keep air={bits} --keep sea={bits} --keep rain={bits} --keep deep={bits}")
    expect [checksum_of("out.nc"), checksum_of("packed")] == written
  })
}

test "the grid, a constant and noise stay exact under a ceiling" with scenarios {
  grid = Sample { name: "x", dimensions: [0], numbers: signal_and_noise(2000, 5) }
  file = netcdf_file(
    [("x", 2000)],
    [
      grid,
      Sample { ..grid, name: "flat", numbers: List.filled(2000, 273.15) },
      Sample { ..grid, name: "noise", numbers: signal_and_noise(2000, 0) },
      Sample { name: "scalar", dimensions: [], numbers: [0.1] },
    ],
  )

  with_input(file, () => {
    expect charts_with("") == charts_with("--max-bits 0")
    expect read_file_bytes("out.nc") == file
  })
}

test "a bound is met even if that takes a variable over the ceiling" with scenarios {
  (ceiling, bound, why): (Int, Text, Text) = each(
    (3, "tas=100", "3 of 23 fraction bits, lowered from 5 by --max-bits"),
    (3, "tas=4", "4 of 23 fraction bits, raised from 3 to stay within --max-error"),
    (3, "tas=0.1", "10 of 23 fraction bits, raised from 3 to stay within --max-error"),
    (7, "tas=0.1", "10 of 23 fraction bits, raised from 5 to stay within --max-error"),
  )

  with_input(air_file, () => {
    expect charts_with("--max-bits {ceiling} --max-error {bound}").contains("  Keeps {why}.\n")
    written = checksum_of("out.nc")
    _ = charts_with("--keep tas={why.cut(' ').0}")
    expect checksum_of("out.nc") == written
  })
}

test "a ceiling is in digits up to 52, and any other is refused with nothing written"
    with scenarios {
  command = each("measure in.nc", "round in.nc out", "pack in.nc out")
  with_input(wave_file(), () => {
    for bits in [
      "53", "all", "pr=4", "-1", "-0", "+4", "4.0", "1e1", "1_0", "0x4", "18446744073709551620",
    ] {
      refused = run_command("{command} --max-bits {bits}")
      expect refused.exit_code == 2 and refused.stdout == ""
      expect refused.stderr.contains("--max-bits")
    }

    expect read_file_bytes("out") is none
    expect run_command("{command} --max-bits 52") == run_command(command)
    expect run_command("{command} --max-bits 04").stdout.contains("Keeps 4 of 23")
  })
}

const odd_cells_file: [u8] = embed "../test/data/odd_cells.nc"
const repeated_file: [u8] = embed "../test/data/repeated.nc"
const hundred_pairs_file: [u8] = embed "../test/data/hundred_pairs.nc"
const faint_file: [u8] = embed "../test/data/faint.nc"
const levels_file: [u8] = embed "../test/data/levels.nc"

test "two odd cells don't decide a cut, and --keep still charts them" with scenarios {
  with_input(odd_cells_file, () => {
    expect charts_with(each("", "--share 0 --max-bits 4 --errors")) == """
      p: float32, station 5120
        Cells: 5,120. Missing: 0. Pairs of neighbors along station: 5,119.
        Left exact, since no bit holds enough information.

      """
    expect read_file_bytes("out.nc") == odd_cells_file
    expect charts_with("--keep p=7 --errors") == """
      {cut_after(7, rows.odd_cells)}
        Keeps 7 of 23 fraction bits, as --keep asks.
        Cells moved: 5,118. Largest error: 2.00e+00. Largest relative error: 0.2775%.

      """
  })
}

test "noise that's repeated in each step is left exact" with scenarios {
  with_input(repeated_file, () => {
    expect charts_with("") == """
      height: float32, time 4 × station 1024
        Cells: 4,096. Missing: 0. Pairs of neighbors along station: 4,092.
        Left exact, since no bit holds enough information.

      """
    expect read_file_bytes("out.nc") == repeated_file
  })
}

test "a short variable has too few pairs, even if they're smooth or equal" with scenarios {
  with_input(levels_file, () => {
    expect charts_with("") == """
      dz: float32, level 24
        Cells: 24. Missing: 0. Pairs of neighbors along level: 23.
        Left exact, since that's too few pairs to tell information from noise.

      gauge: float32, level 24
        Cells: 24. Missing: 11. Pairs of neighbors along level: 1.
        Left exact, since that's too few pairs to tell information from noise.

      """
    expect read_file_bytes("out.nc") == levels_file
  })
}

test "a cut takes 100 pairs" with scenarios {
  with_input(hundred_pairs_file, () => {
    expect charts_with("") == """
      under: float32, x 256
        Cells: 256. Missing: 156. Pairs of neighbors along x: 99.
        Left exact, since that's too few pairs to tell information from noise.

      {cut_after(4, rows.hundred_pairs)}
        Keeps 4 of 23 fraction bits, the fewest that reach 99% of the information.

      """
  })
}

test "a cut takes a bit with 0.05 of information" with scenarios {
  with_input(faint_file, () => {
    expect charts_with("") == """
      under: float32, x 256
        Cells: 256. Missing: 0. Pairs of neighbors along x: 255.
        Left exact, since no bit holds enough information.

      enough: float32, x 256
        Cells: 256. Missing: 0. Pairs of neighbors along x: 255.
        bit             information, less 0.036757448 for chance       share so far
        sign            never changes
        exponent 1-8    never changes
        fraction 1      0.050377 █▉                                       100.0000%
        ─────────── cut ───────────────────────────────────────────────────────────
        fraction 2-7    no better than chance
        fraction 8      never changes
        fraction 9-15   no better than chance
        fraction 16     never changes
        fraction 17-23  no better than chance
        Keeps 1 of 23 fraction bits, the fewest that reach 99% of the information.

      """
  })
}

test "a ceiling rounds codes and an unmarked fill, unless --keep spares them" with scenarios {
  var numbers = List.filled_by(2000, i => F64(1000 + i / 20))
  numbers[..500].fill(-999.9)
  with_input(file_of("a", numbers), () => {
    expect_written(file_of("a", numbers.map(n => plain_rounded(F64(F32(n)), 7))), "--max-bits 7")
    expect_written(file_of("a", numbers), "--max-bits 7 --keep a=all")
  })
}

test "fraction bits that never change are dropped, unless an option keeps them" with scenarios {
  file = file_of("a", List.filled(500, 12.0) + List.filled(500, 24.0))
  with_input(file, () => {
    expect_written(file_of("a", List.filled(500, 8.0) + List.filled(500, 32.0)), "--share 100%")
    expect_written(file, each("--keep a=all", "--max-error a=0"))
  })
}

test "a rounded file can be rounded further, unless a bound stops that" with scenarios {
  with_tool(() => {
    scenarios.write_file("wave.nc", wave_file())
    expect run_command("round wave.nc in.nc --share 50%").exit_code == 0
    rounded = read_file_bytes("in.nc") else panic("round wrote nothing")
    _ = charts_with("--share 50%")
    expect read_file_bytes("out.nc") != rounded
    expect_written(rounded, "--share 50% --max-error 0%")
  })
}

// These checksums are of what the first version wrote, so the files that it packed still open.
test "the charts and both kinds of file are the same as ever" with scenarios {
  (options, expected): (Text, [u32; 3]) = each(
    ("", [692858358, 163941683, 1677429839]),
    (
      "--along lat --keep air=4 --keep sea=6 --keep deep=52 --keep rain=0",
      [295963514, 2552698546, 902018493],
    ),
    (
      "--along time --keep air=22 --keep sea=23 --keep deep=40",
      [3948121295, 4074424564, 1133484218],
    ),
  )

  with_input(climate_file(), () => {
    charts = charts_with(options)
    expect [crc.crc32(0, charts), checksum_of("out.nc"), checksum_of("packed")] == expected
  })
}

// An earlier version packed this. It rounded a variable with no information, and marked cells.
const packed_earlier = """
    6b656570626974019c22800243444601000000000000000a000000020000000178000000000004010000000179000000
    000000020000000c00000002000000057469746c65000000000000020000000673616d706c6500000000000d6d697373
    696e675f76616c75650000000000000500000001c61c3c000000000b00000003000000036f6464000000000100000000
    0000000000000000000000050000000000000100000000037373740000000001000000010000000c000000010000000d
    6d697373696e675f76616c75650000000000000500000001c479f99a000000060000000000001104000000046c616e64
    000000010000000100000000000000000000000500000000000011140028000101000000000000000101010100000000
    000000010100000001010000000000000001010000000218020302020201000000000002030203020202010201020200
    02140203020202010000020300020102020202020100d9dcd19b
    """

test "a file that was packed by earlier rules unpacks as it did then" with scenarios {
  sst = Sample {
    name: "sst",
    dimensions: [1],
    numbers: [-1024.0, 12.0],
    precision: :float64,
    attributes: [("missing_value", :floats([-999.9]))],
  }

  samples = [
    Sample { name: "odd", dimensions: [0], numbers: List.filled(1025, 256.0) },
    sst,
    Sample { name: "land", dimensions: [1], numbers: [-10_240.0, 12.0] },
  ]

  packed = codec.from_hex(packed_earlier.replace("\n", "")) else panic("not hex")
  with_tool(() => {
    scenarios.write_file("packed", packed)
    expect run_command("unpack packed out.nc") == CommandResult {}
    expect read_file_bytes("out.nc") == netcdf_file([("x", 1025), ("y", 2)], samples, attributes: [
      ("missing_value", :floats([-9999.0])),
    ])
  })
}

test "a damaged packed file is refused, and nothing is written" with scenarios {
  with_input(wave_file(), () => {
    expect run_command("pack in.nc packed").exit_code == 0
    packed = read_file_bytes("packed") else panic("pack wrote nothing")
    scenarios.write_file("packed", packed[..packed.size - 1])
    expect run_command("unpack packed out.nc")
      == refusal(1, "can't use the input: it's damaged or incomplete")
    expect read_file_bytes("out.nc") is none
  })
}

test "the input is never replaced" with scenarios {
  command = each("round", "pack", "unpack")
  with_input(wave_file(), () => {
    expect run_command("{command} in.nc ./in.nc")
      == refusal(2, "the output would replace the input")
  })
}

test "whatever fails, the output is whole or isn't there" with scenarios {
  command = each("round", "pack")
  with_input(mixed_file(), () => check_all_or_nothing("{command} in.nc out.nc --keep a=1"))
}

test "whatever fails, an output that's written in parts is whole or isn't there" with scenarios {
  set_time_limit(120s)
  command = each("round in.nc", "pack in.nc", "unpack packed")
  with_input(climate_file(), () => {
    expect run_command("pack in.nc packed").exit_code == 0
    check_all_or_nothing("{command} out.nc")
  })
}

test "a long header is read to its end" with scenarios {
  file = file_of("wave", signal_and_noise(2000, 5), [("history", :text("x".repeat(300_000)))])
  with_input(wave_file(), () => {
    scenarios.write_file("long.nc", file)
    expect run_command("measure long.nc") == run_command("measure in.nc")
    expect run_command("pack long.nc packed --keep wave=all").exit_code == 0
    expect run_command("unpack packed unpacked.nc") == CommandResult {}
    expect read_file_bytes("unpacked.nc") == file

    scenarios.write_file("long.nc", file[..290_000])
    expect run_command("measure long.nc")
      == refusal(1, "can't use the input: it's shorter than its header says")
  })
}

test "a header with a flipped bit is refused, and nothing is written" with scenarios {
  command = each("measure in.nc", "round in.nc out", "pack in.nc out")
  var damaged = copy levels_file
  damaged[12] ^= 0x40
  with_input(damaged, () => {
    expect run_command(command)
      == refusal(1, "can't use the input: it's shorter than its header says")
    expect read_file_bytes("out") is none
  })
}

test "each kind of failure has its exit code" with scenarios {
  with_input(wave_file(), () => {
    scenarios.write_file("notes.txt", "hello")
    expect run_command("measure notes.txt")
      == refusal(1, "can't use the input: it isn't a NetCDF file")
    expect run_command("measure in.nc --along y")
      == refusal(2, "--along: the file has no dimension y")
    expect run_command("measure in.nc --share 99").exit_code == 2
    expect run_command("measure in.nc --keep wave=-1").exit_code == 2
    expect run_command("measure absent.nc") == refusal(3, "\"absent.nc\": no such file or folder")
  })
}

// With a record for each 1,000 cells. Each seed gives another cut.
fn records_file(records: Size, seed: Int) -> List<u8> {
  numbers = signal_and_noise(1000 * records, 2 + seed, seed)
  wave = Sample { name: "wave", dimensions: [0, 1], numbers }
  netcdf_file([("time", 0), ("x", 1000)], [wave], records)
}

fn command_line(command: Str) -> Text {
  if command == "measure" { "measure in" } else { "{command} in out" }
}

// What a command prints, and the checksum of what it writes.
data Outcome { printed: CommandResult, written: u32? }

fn outcome_of(command: Str) -> Outcome {
  scenarios.remove_file("out")
  printed = run_command(command_line(command))
  Outcome { printed, written: read_file_bytes("out").map(bytes => crc.crc32(0, bytes)) }
}

fn undisturbed(command: Str, contents: [u8]) -> Outcome {
  scenarios.write_file("in", contents)
  outcome = outcome_of(command)
  expect outcome.printed.exit_code == 0
  outcome
}

// Returns the input that the command needs for this file, which is too large to be read whole.
fn input_for(command: Str, file: [u8]) -> List<u8> {
  scenarios.write_file("in", file)
  if command == "unpack" {
    expect run_command("pack in packed --keep wave=all").exit_code == 0
  }

  contents =
    read_file_bytes(if command == "unpack" { "packed" } else { "in" }) else panic("no file")
  expect contents.size > 64 * 1024
  contents
}

// Writes over the input in place, as another program would. Some, like `cp -p`, then set its time.
fn overwrite_input(contents: [u8], keeps_time: Bool = false) {
  _ = tasks.sleep(1s)
  scenarios.main_host()
    .run_function(
      () => {
        file = io.open_to_write("in")
        modified = file.stat().modified
        file.write_at(0, contents)
        file.resize(contents.size)
        if keeps_time { file_details.set_metadata(file, modified: modified) }
      } catch e {
        panic("couldn't change the input: {e}")
      }
    )
}

// Changes the input before each of the command's file operations in turn, and lists the outcomes
// without repeats.
fn outcomes_of_change(
  command: Str,
  first: [u8],
  second: [u8],
  keeps_time: Bool = false,
) -> List<Outcome> {
  var outcomes = List<Outcome>(), operation = 1
  loop {
    scenarios.write_file("in", first)
    (outcome, change) = sim.pause_at_file_operation(
      operation,
      1m,
      () => outcome_of(command),
      _ => overwrite_input(second, keeps_time),
    )

    if change is none { return outcomes }
    if outcomes.last() != outcome { outcomes.push(outcome) }
    operation += 1
  }
}

// The command starts again, unless it has finished reading. After that, only `measure` is done with
// files.
fn expect_no_mixing(command: Str, first: [u8], second: [u8], keeps_time: Bool = false) {
  var expected: List<Outcome> = [undisturbed(command, second)]
  if command != "measure" { expected.push(undisturbed(command, first)) }
  expect outcomes_of_change(command, first, second, keeps_time) == expected
}

test "an input that's replaced at any moment is never mixed with the old one" with scenarios {
  command = each("measure", "round", "pack", "unpack")
  records = each(29, 30, 35)  // The last is longer than the first input even when packed.
  with_tool(() => {
    (first, second) =
      (input_for(command, records_file(30, 1)), input_for(command, records_file(records, 2)))
    expect_no_mixing(command, first, second)
  })
}

test "the errors are those of the file that's written, whenever the input is replaced"
    with scenarios {
  command = "{each("round", "pack")} --max-error 0.1%"
  with_tool(() => expect_no_mixing(command, records_file(30, 1), records_file(30, 2)))
}

test "a longer rerun that starts the same isn't mixed with the first run" with scenarios {
  (first, rerun) = (records_file(30, 1), records_file(31, 2))
  second = concat([rerun[..100], first[100..80_000], rerun[80_000..]])
  with_tool(() => expect_no_mixing("round", first, second))
}

test "a rerun of the same size and time isn't mixed with the first run" with scenarios {
  with_tool(
    () => expect_no_mixing("round", records_file(30, 1), records_file(30, 2), keeps_time: true)
  )
}

test "no change to a cell goes unnoticed, whatever the input's new size and time" with scenarios {
  set_time_limit(120s)
  command = each("measure", "round", "pack", "unpack")
  (cell, records, keeps_time) = (each(0, 20_000, 29_999), each(30, 31), each(false, true))
  var changed = records_file(records, 1)
  changed[changed.size - 4 * (1000 * records - cell)] ^= 0x80
  with_tool(() => {
    (first, second) = (input_for(command, records_file(30, 1)), input_for(command, changed))
    expect_no_mixing(command, first, second, keeps_time)
  })
}

test "an input that gains a record is read whole, with it or without" with scenarios {
  command = each("measure", "round", "pack")
  with_tool(() => expect_no_mixing(command, records_file(30, 1), records_file(31, 1)))
}

// Runs the command, and calls `change` before every other one of its file operations.
fn run_while_changing(command: Str, change: concurrent fn()) -> CommandResult {
  process = scenarios.start_command(command_line(command))
  while process.exit_code() is none {
    _ = sim.pause_at_file_operation(
      2,
      1m,
      () => {
        scenarios.set_disk_fault(:ok, optional: true)
        process.wait_for_exit(2s)
      },
      _ => {
        change()

        // This holds the command up until the next pause has been set.
        scenarios.set_disk_fault(:stalled("in"), optional: true)
      },
    )
  }

  scenarios.set_disk_fault(:ok, optional: true)
  exit_code = process.exit_code() else panic("it has ended")
  CommandResult { exit_code, stdout: process.stdout(), stderr: process.stderr() }
}

fn input_records() -> Size { (read_file_bytes("in") else panic("no input")).load_be32(4) }

test "an input that keeps gaining records is measured as it was at one moment" with scenarios {
  command = each("measure", "round", "pack")
  with_tool(() => {
    scenarios.write_file("in", records_file(30, 1))
    printed =
      run_while_changing(command, () => overwrite_input(records_file(input_records() + 1, 1)))
    expect printed.exit_code == 0
    (_, some(shape)) = printed.stdout.cut_text("time ") else panic("no chart")
    records = shape.cut(' ').0.to_int() else panic("no count of records")
    expect 30 <= records < input_records()
    expect printed.stdout.starts_with(
      undisturbed("measure", records_file(records, 1)).printed.stdout
    )
  })
}

test "a record that's being filled in doesn't disturb those that are counted" with scenarios {
  command = each("measure", "round", "pack")
  counted = records_file(30, 1)
  with_tool(() => {
    charts = undisturbed("round", counted).printed.stdout
    rounded = read_file_bytes("out") else panic("round wrote nothing")
    scenarios.remove_file("out")

    scenarios.write_file("in", counted + List.filled(4000, u8(0)))
    printed = run_while_changing(command, () => {
      var contents = read_file_bytes("in") else panic("no input")
      contents[counted.size + (contents[counted.size..].find(0) else panic("it's full"))] = 0x3f
      overwrite_input(contents)
    })

    expect printed.exit_code == 0 and printed.stdout.starts_with(charts)
    if command == "measure" { return }
    if command == "pack" {
      expect run_command("unpack out unpacked") == CommandResult {}
    }

    written = read_file_bytes(if command == "pack" { "unpacked" } else { "out" })
    expect written?.starts_with(rounded) == true
  })
}

test "an input that keeps changing is given up on, and the old output stays" with scenarios {
  command = each("measure", "round", "pack", "unpack")
  with_tool(() => {
    contents = input_for(command, records_file(30, 1))
    scenarios.write_file("in", contents)
    scenarios.write_file("out", "old")
    expect run_while_changing(command, () => overwrite_input(contents))
      == refusal(3, "\"in\": it has changed since it was read")
    expect scenarios.read_file("out") == "old"
  })
}
