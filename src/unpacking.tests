import system { FakeDisk }
import ./cut { Share }
import ./floats { FractionBits }
import ./request { Request, Width }
import ./rewriting
import ./samples {
  Sample, climate_file, damage, header_of, mixed_file, netcdf_file, signal_and_noise,
}
import ./survey { Survey }

with Fs, Disk, FileInfo, FileControl = FakeDisk.new()

fn survey_at(header: Header, width: FractionBits) -> Survey {
  var widths = Map<Text, Width>()
  for variable in header.variables {
    field = variable.field else continue
    widths[variable.name] = :bits(min(width, field.precision.fraction_bits))
  }

  Survey.new(header, Request { share: Share { millionths: 0 }, widths })
}

fn packed_at(file: [u8], width: FractionBits) -> List<u8> {
  (input, header) = (Input.of(copy file), header_of(file))
  survey = survey_at(header, width)
  output.in_memory((edit out) => {
    _ = archive.pack(input, header, survey, survey.plans_from_sample(input), edit out)
  })
}

fn rounded_at(file: [u8], width: FractionBits) -> List<u8> {
  (input, header) = (Input.of(copy file), header_of(file))
  var rounded = List.filled(file.size, u8(0))
  rewriting.read_rounded(
    input,
    survey_at(header, width).plans_from_full_count(input),
    0,
    edit rounded,
  )
  rounded
}

fn unpack(packed: [u8]) -> List<u8> {
  var input = Input.of(copy packed)
  index = read_index(edit input)
  output.in_memory((edit out) => index.rebuild(input, edit out))
}

test "a file reads back at any width, with any bytes after its data" (
  width: FractionBits,
  tail: List<u8>,
) {
  for cdf in [1, 2, 5] {
    file = mixed_file(u8(cdf)) + tail
    expect unpack(packed_at(file, width)) == rounded_at(file, width)
  }
}

test "files of several blocks, of no records and of no variables read back" {
  wave = Sample { name: "a", dimensions: [0, 1], numbers: signal_and_noise(9000, 4) }
  file = each(
    netcdf_file(
      [("time", 0), ("x", 3000)],
      [wave, Sample { ..wave, name: "b", precision: :float64 }],
      records: 3,
    ),
    netcdf_file([("time", 0), ("x", 3000)], [wave], records: 0),
    netcdf_file([], []),
  )

  expect unpack(packed_at(file, 52)) == file
}

test "the blocks are found, and any part is rebuilt, wherever either file is cut" {
  long = Sample { name: "a", dimensions: [0], numbers: signal_and_noise(17 * block_cells, 4) }
  (file, chunk_bytes, part_bytes) = each(
    (mixed_file(), 1, 1),
    (mixed_file(), 7, 5),
    (climate_file(), 1000, 10_001),
    (netcdf_file([("x", 17 * block_cells)], [long]), 333, 30_002),
  )

  var input = Input.of(packed_at(file, 3)), rebuilt = List.filled(file.size, u8(9))
  index = read_index(edit input, chunk_bytes)
  for at in 0..file.size by part_bytes {
    index.read(input, at, edit rebuilt[at..min(at + part_bytes, file.size)])
  }

  expect rebuilt == rounded_at(file, 3)
}

test "any file whose header is accepted reads back" (position: u16, new_byte: u8?) {
  file = damage(mixed_file(), position, new_byte)
  packed = packed_at(file, 3) catch _ { return }
  expect unpack(packed) == rounded_at(file, 3)
}

test "a long header with a blank name, which earlier versions packed, still reads back" {
  file = netcdf_file([("x".repeat(200_000), 1), ("", 1)], [])
  var input = Input.of(copy file)
  header = netcdf.read_header(edit input, 0, file.size, file.size, trusted_bytes: file.size)
  packed = output.in_memory((edit out) => {
    survey = survey_at(header, 0)
    _ = archive.pack(input, header, survey, survey.plans_from_sample(input), edit out)
  })

  expect header_of(file) fails netcdf.Problem.bad_header
  expect unpack(packed) == file
}

test "any flipped bit or missing end is noticed" {
  var packed = packed_at(mixed_file(), 3)
  for at in 0..packed.size {
    expect unpack(packed[..at]) fails _
    packed[at] ^= u8(1) << (at % 8)
    expect unpack(packed) fails _
    packed[at] ^= u8(1) << (at % 8)
  }
}

test "damage that has a good checksum doesn't cause a panic" (position: u16, new_byte: u8?) {
  packed = packed_at(mixed_file(), 3)
  var forged = damage(copy packed[..packed.size - 4], position, new_byte)
  forged.put_le32(crc.crc32c(0, forged))
  _ = unpack(forged) catch _ { return }
}

test "each refusal has its reason" {
  expect unpack(mixed_file()) fails Problem.not_packed
  expect unpack("keepbit2 and more") fails Problem.other_version
  expect unpack("keepbit") fails Problem.damaged
}

test "whichever bit of a packed file's header is flipped, the rest of it isn't loaded" {
  set_time_limit(120s)
  zeros = Sample { name: "a", dimensions: [0], numbers: List.filled(100_000, 0.0), precision: none }
  Fs.files["in"] = packed_at(netcdf_file([("x", 100_000)], [zeros]), 0)
  for at in 0..Fs.files["in"].size - 2 * zeros.numbers.size {
    for bit in 0..8 {
      Fs.files["in"][at] ^= u8(1) << bit
      var input = Input.open("in")
      held = input.held.size
      expect read_index(edit input) fails Problem(_)
      expect input.held.size == held
      Fs.files["in"][at] ^= u8(1) << bit
    }
  }
}
