// What `round`, `pack` and `unpack` write, now and by earlier versions.
import codec
import crc
import random
import server/scenarios { CommandResult, read_file_bytes, run_command }
import ../floats { Precision }
import ../main { charts_with, checksum_of, plain_rounded, refusal, with_input, with_tool }
import ../netcdf { Value }
import ../samples { Sample, climate_file, mixed_file, netcdf_file, signal_and_noise }
import ./inputs { file_of, file_with_no_floats, flags_file, stations_file, wave_file }
import ./rows { cut_after }

// Has a fixed variable and a record variable to round, among others that have to stay as they are.
fn small_file(numbers: [F64], precision: Precision) -> List<u8> {
  attributes: List<(Text, Value)> = [("_FillValue", :numbers([-999.9]))]
  netcdf_file(
    [("time", 0), ("x", 2), ("y", 4)],
    [
      Sample { name: "fixed", dimensions: [2], numbers, precision, attributes },
      Sample { name: "x", dimensions: [1], numbers: [0.1, 0.2], precision },
      Sample { name: "flag", dimensions: [0], numbers: [1.0, 3.0], precision: none },
      Sample { name: "moving", dimensions: [0, 1], numbers, precision, attributes },
    ],
    records: 2,
  )
}

const three_bits = "--keep fixed=3 --keep moving=3"

test "round changes the values, and nothing else in the file" with scenarios {
  precision = each(Precision.all)
  original = small_file([8.5, -999.9, -9.5, 12.3], precision)
  with_input(original, () => {
    expect run_command("round in.nc out.nc {three_bits}")
      == run_command("measure in.nc {three_bits}")
    expect read_file_bytes("out.nc") == small_file([8.0, -999.9, -10.0, 12.0], precision)
    expect read_file_bytes("in.nc") == original
  })
}

test "pack and unpack give the same file as round" with scenarios {
  (file, options): (List<u8>, Text) = each(
    (wave_file(), ""),
    (wave_file(), "--share 50%"),
    (mixed_file(), "--keep a=0"),
    (file_with_no_floats(), ""),
  )

  with_input(file, () => { _ = charts_with(options) })
}

test "records are rounded along time, apart from the cells outside the valid range" with scenarios {
  // The records come last, and each has its time and then four cells of `t`.
  var rounded = copy stations_file
  for record in rounded.size - 64 * 20..rounded.size by 20 {
    for at in record + 4..record + 20 by 4 {
      cell = F64(F32.from_bits(rounded.load_be32(at)))
      if 130.0 <= cell <= 250.0 { rounded.store_be32(at, F32(plain_rounded(cell, 4)).bits()) }
    }
  }

  with_input(stations_file, () => {
    expect run_command("pack in.nc out.kb --along time") == CommandResult {
      stdout: """
        station: float32, station 4
          Left exact, since it describes the grid.

        {cut_after(4, rows.stations)}
          Keeps 4 of 23 fraction bits, the fewest that reach 99% of the information.

        Packed 1,552 bytes into 769 (49.5%).

        """,
    }

    expect run_command("unpack out.kb back.nc") == CommandResult {}
    expect read_file_bytes("back.nc") == rounded
    expect run_command("measure back.nc --along time --keep t=4 --errors").stdout == """
      station: float32, station 4
        Left exact, since it describes the grid.

      {cut_after(4, rows.rounded_stations)}
        Keeps 4 of 23 fraction bits, as --keep asks.
        Cells moved: 0. Largest error: 0.00e+00. Largest relative error: 0.0000%.

      """
  })
}

test "a file with no floats is copied as it is" with scenarios {
  with_input(flags_file, () => {
    expect charts_with("") == "No variable holds floats.\n"
    expect read_file_bytes("out.nc") == flags_file
  })
}

test "a long header is read to its end" with scenarios {
  file = file_of("wave", signal_and_noise(2000, 5), [("history", :text("x".repeat(300_000)))])
  with_input(wave_file(), () => {
    scenarios.write_file("long.nc", file)
    expect run_command("measure long.nc") == run_command("measure in.nc")
    expect run_command("pack long.nc packed --keep wave=all").exit_code == 0
    expect run_command("unpack packed unpacked.nc") == CommandResult {}
    expect read_file_bytes("unpacked.nc") == file

    scenarios.write_file("long.nc", file[..290_000])
    expect run_command("measure long.nc")
      == refusal(1, "can't use the input: it's shorter than its header says")
  })
}

// A variable of a generated file. With no precision, it holds integers.
data Layout { precision: Precision?, has_records: Bool, dimension: u8, width: u8 }

// These give slabs that are tiny, that cross a block, and that cross a part of the output.
const lengths = [1, 3, 257, 4097, 11_001]

test "in any layout, round and unpack write what a plain version does" (
  layouts: [Layout; 4],
  seed: u32,
) with scenarios {
  set_time_limit(120s)
  var rng = random.new(seed), before = List<Sample>(), after = List<Sample>(), options = ""
  records = 1 + rng.below(3)
  for number, layout in layouts {
    id = Int(layout.dimension) % lengths.size
    var sample = Sample {
      name: "v{number}",
      dimensions: if layout.has_records { [0, 1 + id] } else { [1 + id] },
      numbers: List.filled(lengths[id] * if layout.has_records { records } else { 1 }, 7.0),
      precision: layout.precision,
      attributes: [("_FillValue", :numbers([-999.9]))],
    }

    var rounded = copy sample
    if layout.precision is some(precision) {
      kept = 1 + Int(layout.width) % precision.fraction_bits
      for edit cell in sample.numbers {
        cell = if rng.chance(0.2) {
          -999.9
        } else {
          precision.number(precision.cell(600.0 * rng.float() - 300.0))
        }
      }

      rounded.numbers = sample.numbers.map(cell => plain_rounded(cell, kept))
      options.add(" --keep {sample.name}={kept}")
    }

    before.push(sample)
    after.push(rounded)
  }

  var dimensions: List<(Text, Int)> = [("time", 0)]
  for length in lengths { dimensions.push(("x{length}", length)) }
  version = u8([1, 2, 5][rng.below(3)])
  expected = crc.crc32(0, netcdf_file(dimensions, after, records, version))
  with_input(netcdf_file(dimensions, before, records, version), () => {
    expect run_command("round in.nc rounded.nc{options}").exit_code == 0
    expect run_command("pack in.nc packed{options}").exit_code == 0
    expect run_command("unpack packed unpacked.nc") == CommandResult {}
    expect checksum_of("rounded.nc") == expected and checksum_of("unpacked.nc") == expected
  })
}

// These checksums are of what the first version wrote, so the files that it packed still open.
test "the charts and both kinds of file are the same as ever" with scenarios {
  (options, expected): (Text, [u32; 3]) = each(
    ("", [692858358, 163941683, 1677429839]),
    (
      "--along lat --keep air=4 --keep sea=6 --keep deep=52 --keep rain=0",
      [295963514, 2552698546, 902018493],
    ),
    (
      "--along time --keep air=22 --keep sea=23 --keep deep=40",
      [3948121295, 4074424564, 1133484218],
    ),
  )

  with_input(climate_file(), () => {
    charts = charts_with(options)
    expect [crc.crc32(0, charts), checksum_of("out.nc"), checksum_of("packed")] == expected
  })
}

// An earlier version packed this. It rounded a variable with no information, and marked cells.
const packed_earlier = """
    6b656570626974019c22800243444601000000000000000a000000020000000178000000000004010000000179000000
    000000020000000c00000002000000057469746c65000000000000020000000673616d706c6500000000000d6d697373
    696e675f76616c75650000000000000500000001c61c3c000000000b00000003000000036f6464000000000100000000
    0000000000000000000000050000000000000100000000037373740000000001000000010000000c000000010000000d
    6d697373696e675f76616c75650000000000000500000001c479f99a000000060000000000001104000000046c616e64
    000000010000000100000000000000000000000500000000000011140028000101000000000000000101010100000000
    000000010100000001010000000000000001010000000218020302020201000000000002030203020202010201020200
    02140203020202010000020300020102020202020100d9dcd19b
    """

test "a file that was packed by earlier rules unpacks as it did then" with scenarios {
  sst = Sample {
    name: "sst",
    dimensions: [1],
    numbers: [-1024.0, 12.0],
    precision: :float64,
    attributes: [("missing_value", :floats([-999.9]))],
  }

  samples = [
    Sample { name: "odd", dimensions: [0], numbers: List.filled(1025, 256.0) },
    sst,
    Sample { name: "land", dimensions: [1], numbers: [-10_240.0, 12.0] },
  ]

  packed = codec.from_hex(packed_earlier.replace("\n", "")) else panic("not hex")
  with_tool(() => {
    scenarios.write_file("packed", packed)
    expect run_command("unpack packed out.nc") == CommandResult {}
    expect read_file_bytes("out.nc") == netcdf_file([("x", 1025), ("y", 2)], samples, attributes: [
      ("missing_value", :floats([-9999.0])),
    ])
  })
}
