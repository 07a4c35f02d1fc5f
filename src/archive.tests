import ./samples { Sample, damage, mixed_file, netcdf_file, signal_and_noise }

fn packed_at(file: [u8], width: FractionBits) -> List<u8> {
  header = netcdf.read_header(file, file.size)
  pack(file, header, header.fields().map(field => min(width, field.precision.fraction_bits)))
}

test "a file reads back at any width, with any bytes after its data" (
  width: FractionBits,
  tail: List<u8>,
) {
  for cdf in [1, 2, 5] {
    file = mixed_file(u8(cdf)) + tail
    expect unpack(packed_at(file, width)) == file
  }
}

test "files of several blocks, of no records and of no variables read back" {
  wave = Sample { name: "a", dimensions: [0, 1], numbers: signal_and_noise(9000, 4) }
  file = each(
    netcdf_file(
      [("time", 0), ("x", 3000)],
      [wave, Sample { ..wave, name: "b", precision: :float64 }],
      records: 3,
    ),
    netcdf_file([("time", 0), ("x", 3000)], [wave], records: 0),
    netcdf_file([], []),
  )

  expect unpack(packed_at(file, 52)) == file
}

test "any file whose header is accepted reads back" (position: u16, new_byte: u8?) {
  file = damage(mixed_file(), position, new_byte)
  packed = packed_at(file, 3) catch _ { return }
  expect unpack(packed) == file
}

test "any flipped bit or missing end is noticed" {
  var packed = packed_at(mixed_file(), 3)
  for at in 0..packed.size {
    expect unpack(packed[..at]) fails _
    packed[at] ^= u8(1) << (at % 8)
    expect unpack(packed) fails _
    packed[at] ^= u8(1) << (at % 8)
  }
}

test "damage that has a good checksum doesn't cause a panic" (position: u16, new_byte: u8?) {
  packed = packed_at(mixed_file(), 3)
  var forged = damage(copy packed[..packed.size - 4], position, new_byte)
  forged.put_le32(crc.crc32c(0, forged))
  _ = unpack(forged) catch _ { return }
}

test "each refusal has its reason" {
  expect unpack(mixed_file()) fails Problem.not_packed
  expect unpack("keepbit2 and more") fails Problem.other_version
  expect unpack("keepbit") fails Problem.damaged
}
