// Makes inputs for the tests. Its writer of NetCDF files shares no code with the reader.
import random
import ./cut { Share }
import ./floats { Cell, Precision }
import ./input { Input }
import ./netcdf { Header, Value }
import ./request { Request }

// What's asked for when no option is given.
pub const usual = Request { share: Share { millionths: 990_000 } }

// Returns the cells as a file has them.
pub fn bytes_of(cells: [Cell], precision: Precision) -> List<u8> {
  cells.flat_map(cell => copy cell.be_bytes()[..precision.bytes])
}

pub fn bytes_of_numbers(numbers: [F64], precision: Precision) -> List<u8> {
  bytes_of(numbers.map(number => precision.cell(number)), precision)
}

pub data Sample {
  name: Text,
  dimensions: List<Int>,
  numbers: List<F64>,
  precision: Precision? = :float32,  // With none, they're written as 16-bit integers.
  attributes: List<(Text, Value)> = [],
}

// A dimension of length 0 is the unlimited one.
pub fn netcdf_file(
  dimensions: [(Text, Int)],
  samples: [Sample],
  records: Int = 0,
  version: u8 = 1,
  attributes: [(Text, Value)] = [],  // the file's own
) -> List<u8> {
  header_size =
    header(dimensions, samples, records, version, attributes, List.filled(samples.size, 0)).size
  var body = List<u8>(), starts = List.filled(samples.size, 0)
  in_records =
    samples.map(sample => sample.dimensions.first() is some(id) and dimensions[id].1 == 0)
  for i, sample in samples {
    if in_records[i] { continue }
    starts[i] = header_size + body.size
    put_numbers(edit body, sample.precision, sample.numbers)
    pad(edit body)
  }

  for record in 0..records {
    for i, sample in samples {
      if not in_records[i] { continue }
      if record == 0 { starts[i] = header_size + body.size }
      slab = sample.numbers.size / records
      put_numbers(edit body, sample.precision, sample.numbers[record * slab..][..slab])
      if in_records.count(it => it) > 1 { pad(edit body) }
    }
  }

  header(dimensions, samples, records, version, attributes, starts) + body
}

fn header(
  dimensions: [(Text, Int)],
  samples: [Sample],
  records: Int,
  version: u8,
  attributes: [(Text, Value)],
  starts: [Int],
) -> List<u8> {
  var out = Writer { bytes: ['C', 'D', 'F', version], is_wide: version == 5 }
  out.count(records)
  out.list(10, dimensions.size)
  for (name, length) in dimensions {
    out.text(name)
    out.count(length)
  }

  title: List<(Text, Value)> = [("title", :text("sample"))]
  out.attributes(title + attributes)
  out.list(11, samples.size)
  for i, sample in samples {
    out.text(sample.name)
    out.count(sample.dimensions.size)
    for id in sample.dimensions { out.count(id) }
    out.attributes(sample.attributes)
    out.bytes.put_be32(match sample.precision {
      none => 3
      some(:float32) => 5
      some(:float64) => 6
    })

    out.count(0)
    if version == 1 {
      out.bytes.put_be32(u32(starts[i]))
    } else {
      out.bytes.put_be64(u64(starts[i]))
    }
  }

  out.bytes
}

type Writer { bytes: List<u8>, is_wide: Bool }

fn Writer.count(edit self, n: Int) {
  if @is_wide { @bytes.put_be64(u64(n)) } else { @bytes.put_be32(u32(n)) }
}

fn Writer.list(edit self, tag: u32, size: Int) {
  @bytes.put_be32(if size == 0 { 0 } else { tag })
  @count(size)
}

fn Writer.text(edit self, text: Str) {
  @count(text.size)
  @bytes.extend(text)
  pad(edit @bytes)
}

fn Writer.attributes(edit self, attributes: [(Text, Value)]) {
  @list(12, attributes.size)
  for (name, value) in attributes {
    @text(name)
    match value {
      :text(text) => {
        @bytes.put_be32(2)
        @text(text)
      }
      :floats(floats) => {
        @bytes.put_be32(5)
        @count(floats.size)
        for float in floats { @bytes.put_be32(float.bits()) }
      }
      :numbers(numbers) => {
        @bytes.put_be32(6)
        @count(numbers.size)
        put_numbers(edit @bytes, :float64, numbers)
      }
    }
  }
}

fn put_numbers(edit bytes: List<u8>, precision: Precision?, numbers: [F64]) {
  for number in numbers {
    match precision {
      none => bytes.put_be16(u16.wrap(number.to_int() else panic("not a whole number")))
      some(:float32) => bytes.put_be32(F32(number).bits())
      some(:float64) => bytes.put_be64(number.bits())
    }
  }
}

fn pad(edit bytes: List<u8>) { bytes.grow_to(bytes.size.round_up(4), 0) }

// A file with fixed and record variables, of both precisions and of integers.
pub fn mixed_file(version: u8 = 1) -> List<u8> {
  netcdf_file(
    [("time", 0), ("x", 3)],
    [
      Sample {
        name: "a",
        dimensions: [0, 1],
        numbers: [1.0, 2.0, 3.0, 4.0, 5.0, 6.0],
        attributes: [("units", :text("K")), ("_FillValue", :numbers([5.0]))],
      },
      Sample { name: "x", dimensions: [1], numbers: [0.1, 0.2, 0.3], precision: :float64 },
      Sample { name: "flag", dimensions: [0], numbers: [7.0, 8.0], precision: none },
      Sample { name: "b", dimensions: [0], numbers: [-1.5, -2.5], precision: :float64 },
    ],
    records: 2,
    version: version,
  )
}

pub fn header_of(file: [u8]) -> Header {
  var input = Input.of(copy file)
  netcdf.read_header(edit input, 0, file.size, file.size)
}

// Returns the bytes with one of them replaced, or cut off at that one.
pub fn damage(take bytes: List<u8>, position: u16, new_byte: u8?) -> List<u8> {
  index = Int(position) % bytes.size
  if new_byte is some(byte) { bytes[index] = byte } else { bytes.truncate(index) }
  bytes
}

// Returns numbers from 1 to 2 whose first `real_bits` fraction bits change only every 50 cells, and
// whose others are noise.
pub fn signal_and_noise(count: Size, real_bits: Int, seed: Int = 1) -> List<F64> {
  var rng = random.new(seed), level = 0
  List.filled_by(count, i => {
    if i % 50 == 0 { level = rng.below(1 << real_bits) }
    1.0 + (F64(level) + 0.999_999 * rng.float()) / F64(1 << real_bits)
  })
}

// A small model's output, in which each field has several blocks that cross its records.
pub fn climate_file() -> List<u8> {
  attributes: List<(Text, Value)> = [("_FillValue", :numbers([1e20]))]
  var sea = signal_and_noise(9000, 6, seed: 2), rain = signal_and_noise(9000, 3, seed: 3)
  for i in 0..9000 {
    if i % 300 < 90 {
      sea[i] = if i % 4001 == 0 { F64.infinity() } else { 1e20 }
    }

    if i % 170 < 80 { rain[i] = 0.0 }
  }

  air = Sample { name: "air", dimensions: [0, 1, 2], numbers: signal_and_noise(9000, 4) }
  netcdf_file(
    [("time", 0), ("lat", 30), ("lon", 100)],
    [
      Sample { name: "time", dimensions: [0], numbers: [0.1, 0.2, 0.3], precision: :float64 },
      air,
      Sample { ..air, name: "sea", numbers: sea, attributes },
      Sample { name: "flag", dimensions: [0], numbers: [1.0, 2.0, 3.0], precision: none },
      Sample { ..air, name: "rain", numbers: rain },
      Sample { ..air, name: "deep", numbers: sea, precision: :float64, attributes },
    ],
    records: 3,
  )
}
