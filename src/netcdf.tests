import system { Disk, FakeDisk }
import ./samples { Sample, damage, header_of, mixed_file, netcdf_file }

with Fs, Disk, FileInfo, FileControl = FakeDisk.new()

fn numbers_of(file: [u8], variable: Variable) -> List<F64> {
  field = variable.field else return []
  var bytes = List.filled(field.cells() * field.precision.bytes, u8(0))
  field.read(Input.of(copy file), 0, edit bytes)
  List.filled_by(field.cells(), i => field.precision.number(field.precision.load(bytes, i)))
}

test "the variables of each version are found" {
  file = mixed_file(each(1, 2, 5))
  header = header_of(file)
  expect header.dimensions
    == [Dimension { name: "time", length: 2 }, Dimension { name: "x", length: 3 }]
  expect header.data_end == file.size and header_of(concat([file, "more"])).data_end == file.size
  expect header.variables.map(variable => variable.name) == ["a", "x", "flag", "b"]
  expect header.variables[0].attributes.get("units") == Value.text("K")
  expect header.variables[0].attributes.get("_FillValue") == Value.numbers([5.0])
  expect header.variables.map(variable => numbers_of(file, variable))
    == [[1.0, 2.0, 3.0, 4.0, 5.0, 6.0], [0.1, 0.2, 0.3], [], [-1.5, -2.5]]
}

test "a streamed file's records are counted from its size" {
  var file = mixed_file()
  file.store_be32(4, u32.max_value())
  expect header_of(file).records == 2
  expect header_of(file[..file.size - 1]).records == 1
}

test "a file may have no records yet" {
  file = netcdf_file([("time", 0)], [Sample { name: "a", dimensions: [0], numbers: [] }])
  expect header_of(file).variables[0].field?.cells() == 0 and header_of(file).data_end == file.size
}

test "a lone record variable isn't padded" {
  flag = Sample { name: "flag", dimensions: [0], numbers: [1.0, 2.0, 3.0], precision: none }
  expect header_of(netcdf_file([("time", 0)], [flag], records: 3)).records == 3
}

test "attributes of each kind are read as numbers" {
  for kind in [Kind.byte, :short, :int, :int64] {
    expect to_value(kind, List.filled(2 * kind.bytes, u8(255))) == :numbers([-1.0, -1.0])
  }

  for kind in [Kind.ubyte, :ushort, :uint, :uint64] {
    expect to_value(kind, List.filled(kind.bytes - 1, u8(0)) + [200]) == :numbers([200.0])
  }

  expect to_value(:float, [0xbf, 0xc0, 0, 0]) == :floats([-1.5])
  expect to_value(:double, (-1.5).bits().be_bytes()) == :numbers([-1.5])
  expect to_value(:char, ['l', 'a', 't', 0]) == :text("lat")
}

test "other files are refused, each for its reason" {
  expect header_of("") fails Problem.not_netcdf
  expect header_of(['C', 'D', 'F', 3]) fails Problem.not_netcdf
  expect header_of([0x89, 'H', 'D', 'F', 13, 10, 26, 10]) fails Problem.netcdf4
  file = mixed_file()
  for size in 4..file.size { expect header_of(file[..size]) fails Problem.cut_short }
}

test "variables that overlap are refused" {
  short = Sample { name: "short", dimensions: [0], numbers: [1.0] }
  expect header_of(netcdf_file([("x", 2)], [short, short])) fails Problem.bad_header
}

test "whatever a damaged header lists can be loaded" (position: u16, new_byte: u8?, is_wide: Bool) {
  file = damage(mixed_file(if is_wide { 5 } else { 1 }), position, new_byte)
  header = header_of(file) catch _ { return }
  for variable in header.variables { _ = numbers_of(file, variable) }
}

test "whichever bit of a header is flipped, the data after it isn't loaded or searched" {
  set_time_limit(120s)

  // Zeros and small integers can pass for a header's lists, and a float for a huge size.
  word = each(u32(0), 1, F32(288.0).bits())
  attributes: List<(Text, Value)> = [("range", :numbers([1.0, 2.0]))]
  numbers = List.filled(350_000, F64(F32.from_bits(word)))
  sample = Sample { name: "a", dimensions: [0, 1], numbers, attributes }
  Fs.files["in"] = netcdf_file([("time", 0), ("x", 350_000)], [sample], 1, each(1, 2, 5))

  for at in 0..Fs.files["in"].size - 4 * numbers.size {
    for bit in 0..8 {
      Fs.files["in"][at] ^= u8(1) << bit
      var input = Input.open("in")
      (held, reads) = (input.held.size, Disk.read_at.calls.size)
      _ = read_header(edit input, 0, input.size, input.size) catch Problem(_) {}
      expect input.held.size == held and Disk.read_at.calls.size - reads <= 3
      Fs.files["in"][at] ^= u8(1) << bit
    }
  }
}

test "a long header is read whole, whether it has many items or one large one" {
  long = "x".repeat(200_001)
  var dimensions: List<(Text, Int)> = [("x", 1)], attributes = List<(Text, Value)>()
  var samples: List<Sample> = [Sample { name: "a", dimensions: [0], numbers: [1.0] }]
  match each(0..6) {
    0 => dimensions += List.filled_by(9000, i => ("d{i}", 1 + i))
    1 => attributes = List.filled_by(9000, i => ("a{i}", Value.numbers([F64(i), 1.0])))
    2 => samples = List.filled_by(9000, i => Sample { ..samples[0], name: "v{i}" })
    3 => dimensions.push((long, 1))
    4 => attributes.push(("weights", :numbers(List.filled(30_000, 0.0))))
    else => (samples, attributes) = ([], [("history", :text(long))])
  }

  Fs.files["in"] = netcdf_file(dimensions, samples, version: each(1, 2, 5), attributes: attributes)
  var input = Input.open("in")
  header = read_header(edit input, 0, input.size, input.size)
  expect header.dimensions.map(one => (one.name, Int(one.length))) == dimensions
  expect header.variables.map(variable => variable.name) == samples.map(sample => sample.name)
  expect attributes.all(((name, value)) => header.attributes.get(name) == value)
  expect header.data_end == input.size
}

test "a blank name is only refused in a long header" {
  blank: Text = each("", "\u{0}")
  expect header_of(netcdf_file([(blank, 1)], [])).dimensions[0].name == blank
  expect header_of(
    netcdf_file([("x".repeat(short_header), 1), (blank, 1)], [])
  ) fails Problem.bad_header
}
