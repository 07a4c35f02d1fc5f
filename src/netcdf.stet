// Reads the header of a classic NetCDF file: CDF-1, CDF-2 (64-bit offsets) or CDF-5 (64-bit data).
//
// The header lists dimensions, attributes and variables. The data of the fixed variables follows in
// that order, and then come the records. Each of those has one slab of every variable whose first
// dimension is the unlimited one.
import io
import ./buffers
import ./field { Field }
import ./floats { Precision }
import ./input { Input }

pub data Header {
  dimensions: List<Dimension>,
  attributes: Map<Text, Value>,
  variables: List<Variable>,
  records: Size,
  data_end: Size,  // the offset after the last variable's last cell
}

pub data Dimension { name: Text, length: Size }

pub data Variable {
  name: Text,
  dimensions: List<Size>,  // positions in the header's list, with the fastest changing one last
  attributes: Map<Text, Value>,
  has_records: Bool,
  field: Field?,  // none unless it holds floats
}

// Floats are kept apart from the other numbers, since a float may stand for a nearby double.
pub type Value = text(Text) | floats(List<F32>) | numbers(List<F64>)

pub table Problem | message: LogLine {
  not_netcdf      | "it isn't a NetCDF file"
  netcdf4         | "it's NetCDF-4, so convert it first, as with `nccopy -k cdf5`"
  cut_short       | "it's shorter than its header says"
  bad_header      | "its header is damaged"
}

// These are in the order of their codes, which start at 1.
table Kind | bytes: Size | precision: Precision? {
  byte     | 1           | none
  char     | 1           | none
  short    | 2           | none
  int      | 4           | none
  float    | 4           | :float32
  double   | 8           | :float64
  ubyte    | 1           | none
  ushort   | 2           | none
  uint     | 4           | none
  int64    | 8           | none
  uint64   | 8           | none
}

const dimensions_tag = 10
const variables_tag = 11
const attributes_tag = 12

// Reads a header from a range of the input, and holds as much of the input as that takes.
//
// A damaged count can make a header seem to go on for gigabytes. So it's skimmed first, which
// checks it without loading its names and values.
pub fn load_header(edit input: Input, from: Size, to: Size, file_size: Size) -> Header {
  require from <= to <= input.size

  var skimmer = Reader { input, from, at: from, to, is_skimming: true }
  _ = skimmer.header(file_size)
  end = skimmer.at
  if end > input.held.size { input.hold(end) }
  read_header(input, from, end, file_size)
}

// Every variable of the result lies inside the file, after the header, and apart from the others.
// With no skim, a damaged header can take a lot of memory.
pub fn read_header(input: Input, from: Size, to: Size, file_size: Size) -> Header {
  require from <= to <= input.size

  var reader = Reader { input, from, at: from, to, is_skimming: false }
  reader.header(file_size)
}

pub fn Header.fields(self) -> List<Field> { @variables.filter_map(variable => variable.field) }

// Visits the ranges of bytes that lie around the floats in a range of the file, in order.
pub fn Header.each_gap<E>(self, from: Size, to: Size, visit: fn(Size, Size) fails E) {
  var at = from
  @each_slab(from, to, (start, size) => {
    if at < min(start, to) { visit(at, min(start, to)) }
    at = max(at, start + size)
  })

  if at < to { visit(at, to) }
}

// Visits the offset and the size of each slab of floats that may be in the range, in order.
fn Header.each_slab<E>(self, from: Size, to: Size, visit: fn(Size, Size) fails E) {
  var in_records = List<Field>()
  for variable in @variables {
    field = variable.field else continue
    if variable.has_records {
      in_records.push(field)
    } else {
      visit(field.start, field.slab_bytes())
    }
  }

  // Nothing limits the count of records that hold nothing.
  first = in_records.first() else return
  if @records == 0 { return }
  end = min(max(to - first.start, 0).ceil_div(first.slab_stride), @records)
  for record in max(from - first.start, 0) / first.slab_stride..end {
    for field in in_records {
      visit(field.start + record * field.slab_stride, field.slab_bytes())
    }
  }
}

// Returns how many bytes of floats come before an offset in the file.
pub fn Header.floats_before(self, offset: Size) -> Size {
  @variables.sum(variable => Int(variable.field?.bytes_before(offset) else 0))
}

type Reader {
  input: read Input,
  from: Size,
  at: Size,
  to: Size,
  is_skimming: Bool,  // if so, it only reads the first byte of each name and value
  version: u8 = 0,
  window: List<u8> = [],  // the part of the input that was read last
  window_at: Size = 0,
}

const window_bytes = 64 * 1024

// Zeros read as nameless dimensions and empty lists, and small integers as names that start with a
// zero byte. A skim puts up with those in a header of this size, which costs little to load.
const short_header = 64 * 1024

fn Reader.position(self) -> Size { @at - @from }

fn Reader.refuse_if_astray(self, looks_like_data: Bool) {
  if @is_skimming and looks_like_data and @position() > short_header { fail Problem.bad_header }
}

// A variable as the header lists it, before the number and the size of the records are known.
data Entry { variable: Variable, kind: Kind, start: Size, slab_bytes: Size }

fn Reader.header(edit self, file_size: Size) -> Header {
  @version = version_in(@bytes(min(4, @to - @at)))
  stated_records = @record_count()

  var dimensions = List<Dimension>(), entries = List<Entry>()
  for _ in 0..@list_size(dimensions_tag) {
    dimensions.push(Dimension { name: @name(), length: @count() })
  }

  attributes = @attributes()
  for _ in 0..@list_size(variables_tag) { entries.push(@entry(dimensions)) }
  @refuse_if_astray(entries.is_empty() and file_size - @position() > short_header)

  (record_bytes, records) = check_layout(entries, @position(), stated_records, file_size)
  for edit dimension in dimensions {
    if dimension.length == 0 { dimension.length = records }
  }

  variables =
    entries.map(entry => Variable { ..entry.variable, field: entry.field(records, record_bytes) })
  ends = entries.filter_map(entry => entry.end(records, record_bytes))
  Header { dimensions, attributes, variables, records, data_end: ends.max() else @position() }
}

fn version_in(start: [u8]) -> u8 {
  if start == [0x89, 'H', 'D', 'F'] { fail Problem.netcdf4 }
  ['C', 'D', 'F', version] = start else fail Problem.not_netcdf
  if version is not (1 | 2 | 5) { fail Problem.not_netcdf }
  version
}

// Returns the offset after its last cell, if it has any.
fn Entry.end(self, records: Size, record_bytes: Size) -> Size? {
  if not @variable.has_records { return @start + @slab_bytes }
  if records == 0 { none } else { @start + (records - 1) * record_bytes + @slab_bytes }
}

fn Entry.field(self, records: Size, record_bytes: Size) -> Field? {
  precision = try @kind.precision
  (slabs, slab_stride) = if @variable.has_records {
    (records, record_bytes)
  } else {
    (1, @slab_bytes)
  }

  Field { precision, start: @start, slab_cells: @slab_bytes / precision.bytes, slabs, slab_stride }
}

// Returns the size of a record, and how many there are.
fn check_layout(
  entries: [Entry],
  header_size: Size,
  stated_records: Size?,
  file_size: Size,
) -> (Size, Size) {
  var fixed_end = header_size
  for entry in entries {
    if entry.variable.has_records { continue }
    if entry.start < fixed_end { fail Problem.bad_header }
    fixed_end = checked_size(entry.start + entry.slab_bytes)
  }

  if fixed_end > file_size { fail Problem.cut_short }
  if stated_records == 0 { return (0, 0) }
  in_records = entries.filter(entry => entry.variable.has_records)
  first = in_records.first() else return (0, stated_records else 0)

  var record_bytes: Size = 0, end = fixed_end
  for entry in in_records {
    if entry.start < end { fail Problem.bad_header }
    end = checked_size(entry.start + entry.slab_bytes)

    // Slabs are padded, unless a record has only one.
    padded = if in_records.size == 1 { entry.slab_bytes } else { entry.slab_bytes.round_up(4) }
    record_bytes = checked_size(record_bytes + padded)
  }

  if end - first.start > record_bytes { fail Problem.bad_header }
  whole_records = if file_size < end { 0 } else { 1 + (file_size - end) / record_bytes }
  records = stated_records else whole_records
  if records > whole_records { fail Problem.cut_short }
  (record_bytes, records)
}

fn checked_size(size: Int?) -> Size {
  number = size else fail Problem.bad_header
  Size.of(number) else fail Problem.bad_header
}

fn Reader.entry(edit self, known: [Dimension]) -> Entry {
  name = @name()
  var dimensions = List<Size>(), has_records = false, slab_cells: Size = 1
  for position in 0..@count() {
    id = @count()
    dimension = known.get(id) else fail Problem.bad_header
    dimensions.push(id)
    if dimension.length > 0 {
      slab_cells = checked_size(slab_cells.checked_mul(dimension.length))
    } else if position == 0 {
      has_records = true  // The unlimited dimension is listed with a length of 0.
    } else {
      fail Problem.bad_header
    }
  }

  attributes = @attributes()
  kind = @kind()
  _ = @number(wide: @version == 5)  // The stated size is redundant, and wrong for a huge variable.
  start = checked_size(Int.of(@number(wide: @version != 1)))
  variable = Variable { name, dimensions, attributes, has_records, field: none }
  Entry { variable, kind, start, slab_bytes: checked_size(slab_cells * kind.bytes) }
}

fn Reader.attributes(edit self) -> Map<Text, Value> {
  var attributes = Map<Text, Value>()
  for _ in 0..@list_size(attributes_tag) {
    name = @name()
    kind = @kind()
    bytes = @padded(@count() * kind.bytes)
    if not @is_skimming { attributes[name] = to_value(kind, bytes) }
  }

  attributes
}

fn to_value(kind: Kind, bytes: [u8]) -> Value {
  if kind is :char { return :text(bytes.cut(0).0.utf8_lossy()) }  // C programs may add a zero byte.
  numbers = bytes.chunks(kind.bytes).map(item => to_number(kind, item))
  if kind is :float { :floats(numbers.map(number => F32(number))) } else { :numbers(numbers) }
}

fn to_number(kind: Kind, item: [u8]) -> F64 {
  match kind {
    :byte => F64(i8.wrap(item[0]))
    :short => F64(i16.wrap(item.load_be16(0)))
    :int => F64(i32.wrap(item.load_be32(0)))
    :int64 => F64(Int.wrap(item.load_be64(0)))
    :char | :ubyte => F64(item[0])
    :ushort => F64(item.load_be16(0))
    :uint => F64(item.load_be32(0))
    :uint64 => F64(item.load_be64(0))
    :float => F64(F32.from_bits(item.load_be32(0)))
    :double => F64.from_bits(item.load_be64(0))
  }
}

// A program that streams its output writes all ones, and leaves the count to the file's size.
fn Reader.record_count(edit self) -> Size? {
  stated = @number(wide: @version == 5)
  streaming = if @version == 5 { u64.max_value() } else { u64(u32.max_value()) }
  if stated == streaming { none } else { checked_size(Int.of(stated)) }
}

fn Reader.list_size(edit self, tag: u32) -> Size {
  found = @word()
  size = @count()
  if found != tag and (found != 0 or size != 0) { fail Problem.bad_header }
  size
}

fn Reader.kind(edit self) -> Kind { Kind.all.get(Int(@word()) - 1) else fail Problem.bad_header }

fn Reader.name(edit self) -> Text {
  bytes = @padded(@count())
  if not @is_skimming { return bytes.utf8_lossy() }
  @refuse_if_astray(bytes.is_empty() or bytes[0] == 0)
  ""
}

fn Reader.count(edit self) -> Size { checked_size(Int.of(@number(wide: @version == 5))) }

fn Reader.number(edit self, wide: Bool) -> u64 {
  if wide { @bytes(8).load_be64(0) } else { @word() }
}

fn Reader.word(edit self) -> u32 { @bytes(4).load_be32(0) }

fn Reader.bytes(edit self, size: Size) -> edit [u8] fails Problem | io.Error {
  @first_of(size, size)
}

fn Reader.padded(edit self, size: Int) -> edit [u8] fails Problem | io.Error {
  @first_of(size.round_up(4), if @is_skimming { min(size, 1) } else { size })
}

// Moves past `size` bytes, and returns the first `wanted` of them.
fn Reader.first_of(edit self, size: Int, wanted: Int) -> edit [u8] fails Problem | io.Error {
  if size > @to - @at { fail Problem.cut_short }
  start = @at
  @at += size
  if start + wanted > @window_at + @window.size {
    buffers.resize(edit @window, min(max(wanted, window_bytes), @to - start))
    @input.read(start, edit @window)
    @window_at = start
  }

  @window[start - @window_at..][..wanted]
}
