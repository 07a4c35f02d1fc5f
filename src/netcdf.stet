// Reads the header of a classic NetCDF file: CDF-1, CDF-2 (64-bit offsets) or CDF-5 (64-bit data).
//
// The header lists dimensions, attributes and variables. The data of the fixed variables follows in
// that order, and then come the records. Each of those has one slab of every variable whose first
// dimension is the unlimited one.
import io
import ./buffers
import ./field { Field }
import ./floats { Precision }
import ./input { Input }

pub data Header {
  dimensions: List<Dimension>,
  attributes: Map<Text, Value>,
  variables: List<Variable>,
  records: Size,
  data_end: Size,  // the offset after the last variable's last cell
}

pub data Dimension { name: Text, length: Size }

pub data Variable {
  name: Text,
  dimensions: List<Size>,  // positions in the header's list, with the fastest changing one last
  attributes: Map<Text, Value>,
  has_records: Bool,
  field: Field?,  // none unless it holds floats
}

// Floats are kept apart from the other numbers, since a float may stand for a nearby double.
pub type Value = text(Text) | floats(List<F32>) | numbers(List<F64>)

pub table Problem | message: LogLine {
  not_netcdf      | "it isn't a NetCDF file"
  netcdf4         | "it's NetCDF-4, so convert it first, as with `nccopy -k cdf5`"
  cut_short       | "it's shorter than its header says"
  bad_header      | "its header is damaged"
}

// These are in the order of their codes, which start at 1.
table Kind | bytes: Size | precision: Precision? {
  byte     | 1           | none
  char     | 1           | none
  short    | 2           | none
  int      | 4           | none
  float    | 4           | :float32
  double   | 8           | :float64
  ubyte    | 1           | none
  ushort   | 2           | none
  uint     | 4           | none
  int64    | 8           | none
  uint64   | 8           | none
}

const dimensions_tag = 10
const variables_tag = 11
const attributes_tag = 12

// Zeros read as nameless dimensions and empty lists, and small integers as names that start with a
// zero byte. Those are put up with in a header of this size, which costs little to load.
const short_header = 64 * 1024

// Reads a header from a range of the input, and holds the input as far as its end. Every variable
// of the result lies inside the file, after the header, and apart from the others.
//
// A damaged count can make a header seem to go on for gigabytes. So it's outlined first, which
// checks it without loading its names and values. Past its first `trusted_bytes`, it's also refused
// if it looks like data.
pub fn read_header(
  edit input: Input,
  from: Size,
  to: Size,
  file_size: Size,
  trusted_bytes: Size = short_header,
) -> Header {
  require from <= to <= input.size

  loop {
    var reader = Reader { input, from, at: from, to, trusted_bytes }
    outline = reader.outline(file_size)
    end = reader.at
    if end > input.held.size {
      input.hold(end)
      if input.has_changed() { continue }  // The outline may not be of the bytes that are held.
    }

    return outline.load(input.held)
  }
}

pub fn Header.fields(self) -> List<Field> { @variables.filter_map(variable => variable.field) }

// Visits the ranges of bytes that lie around the floats in a range of the file, in order.
pub fn Header.each_gap<E>(self, from: Size, to: Size, visit: fn(Size, Size) fails E) {
  var at = from
  @each_slab(from, to, (start, size) => {
    if at < min(start, to) { visit(at, min(start, to)) }
    at = max(at, start + size)
  })

  if at < to { visit(at, to) }
}

// Visits the offset and the size of each slab of floats that may be in the range, in order.
fn Header.each_slab<E>(self, from: Size, to: Size, visit: fn(Size, Size) fails E) {
  var in_records = List<Field>()
  for variable in @variables {
    field = variable.field else continue
    if variable.has_records {
      in_records.push(field)
    } else {
      visit(field.start, field.slab_bytes())
    }
  }

  // Nothing limits the count of records that hold nothing.
  first = in_records.first() else return
  if @records == 0 { return }
  end = min(max(to - first.start, 0).ceil_div(first.slab_stride), @records)
  for record in max(from - first.start, 0) / first.slab_stride..end {
    for field in in_records {
      visit(field.start + record * field.slab_stride, field.slab_bytes())
    }
  }
}

// Returns how many bytes of floats come before an offset in the file.
pub fn Header.floats_before(self, offset: Size) -> Size {
  @variables.sum(variable => Int(variable.field?.bytes_before(offset) else 0))
}

// A header that has been checked, but whose names and values are still in the input.
data Outline {
  size: Size,
  dimensions: List<ListedDimension>,
  attributes: List<ListedAttribute>,
  entries: List<Entry>,
  records: Size,
  record_bytes: Size,
}

data Span { at: Size, size: Size }  // in the input
data ListedDimension { name: Span, length: Size }
data ListedAttribute { name: Span, kind: Kind, value: Span }

// A variable as the header lists it, before the number and the size of the records are known.
data Entry {
  name: Span,
  dimensions: List<Size>,
  attributes: List<ListedAttribute>,
  has_records: Bool,
  kind: Kind,
  start: Size,
  slab_bytes: Size,
}

// `held` is the input as far as the header's end.
fn Outline.load(self, held: [u8]) -> Header {
  dimensions = @dimensions.map(listed => Dimension {
    name: listed.name.text_in(held),
    length: if listed.length == 0 { @records } else { listed.length },
  })

  variables = @entries.map(entry => Variable {
    name: entry.name.text_in(held),
    dimensions: entry.dimensions,
    attributes: load_attributes(entry.attributes, held),
    has_records: entry.has_records,
    field: entry.field(@records, @record_bytes),
  })

  attributes = load_attributes(@attributes, held)
  ends = @entries.filter_map(entry => entry.end(@records, @record_bytes))
  Header { dimensions, attributes, variables, records: @records, data_end: ends.max() else @size }
}

fn Span.text_in(self, held: [u8]) -> Text { held[@at..][..@size].utf8_lossy() }

fn load_attributes(listed: [ListedAttribute], held: [u8]) -> Map<Text, Value> {
  var attributes = Map<Text, Value>()
  for ListedAttribute { name, kind, value } in listed {
    attributes[name.text_in(held)] = to_value(kind, held[value.at..][..value.size])
  }

  attributes
}

fn to_value(kind: Kind, bytes: [u8]) -> Value {
  if kind is :char { return :text(bytes.cut(0).0.utf8_lossy()) }  // C programs may add a zero byte.
  numbers = bytes.chunks(kind.bytes).map(item => to_number(kind, item))
  if kind is :float { :floats(numbers.map(number => F32(number))) } else { :numbers(numbers) }
}

fn to_number(kind: Kind, item: [u8]) -> F64 {
  match kind {
    :byte => F64(i8.wrap(item[0]))
    :short => F64(i16.wrap(item.load_be16(0)))
    :int => F64(i32.wrap(item.load_be32(0)))
    :int64 => F64(Int.wrap(item.load_be64(0)))
    :char | :ubyte => F64(item[0])
    :ushort => F64(item.load_be16(0))
    :uint => F64(item.load_be32(0))
    :uint64 => F64(item.load_be64(0))
    :float => F64(F32.from_bits(item.load_be32(0)))
    :double => F64.from_bits(item.load_be64(0))
  }
}

type Reader {
  input: read Input,
  from: Size,
  at: Size,
  to: Size,
  trusted_bytes: Size,
  version: u8 = 0,
  window: List<u8> = [],  // the part of the input that was read last
  window_at: Size = 0,
}

const window_bytes = 64 * 1024

fn Reader.position(self) -> Size { @at - @from }
fn Reader.is_wary(self) -> Bool { @position() > @trusted_bytes }

fn Reader.outline(edit self, file_size: Size) -> Outline {
  @version = version_in(@bytes(min(4, @to - @at)))
  stated_records = @record_count()

  var dimensions = List<ListedDimension>(), entries = List<Entry>()
  for _ in 0..@list_size(dimensions_tag) {
    dimensions.push(ListedDimension { name: @name(), length: @count() })
  }

  attributes = @attributes()
  for _ in 0..@list_size(variables_tag) { entries.push(@entry(dimensions)) }
  size = @position()
  if @is_wary() and entries.is_empty() and file_size - size > short_header {
    fail Problem.bad_header
  }

  (record_bytes, records) = check_layout(entries, size, stated_records, file_size)
  Outline { size, dimensions, attributes, entries, records, record_bytes }
}

fn version_in(start: [u8]) -> u8 {
  if start == [0x89, 'H', 'D', 'F'] { fail Problem.netcdf4 }
  ['C', 'D', 'F', version] = start else fail Problem.not_netcdf
  if version is not (1 | 2 | 5) { fail Problem.not_netcdf }
  version
}

// Returns the offset after its last cell, if it has any.
fn Entry.end(self, records: Size, record_bytes: Size) -> Size? {
  if not @has_records { return @start + @slab_bytes }
  if records == 0 { none } else { @start + (records - 1) * record_bytes + @slab_bytes }
}

fn Entry.field(self, records: Size, record_bytes: Size) -> Field? {
  precision = try @kind.precision
  (slabs, slab_stride) = if @has_records { (records, record_bytes) } else { (1, @slab_bytes) }

  Field { precision, start: @start, slab_cells: @slab_bytes / precision.bytes, slabs, slab_stride }
}

// Returns the size of a record, and how many there are.
fn check_layout(
  entries: [Entry],
  header_size: Size,
  stated_records: Size?,
  file_size: Size,
) -> (Size, Size) {
  var fixed_end = header_size
  for entry in entries {
    if entry.has_records { continue }
    if entry.start < fixed_end { fail Problem.bad_header }
    fixed_end = checked_size(entry.start + entry.slab_bytes)
  }

  if fixed_end > file_size { fail Problem.cut_short }
  if stated_records == 0 { return (0, 0) }
  in_records = entries.filter(entry => entry.has_records)
  first = in_records.first() else return (0, stated_records else 0)

  var record_bytes: Size = 0, end = fixed_end
  for entry in in_records {
    if entry.start < end { fail Problem.bad_header }
    end = checked_size(entry.start + entry.slab_bytes)

    // Slabs are padded, unless a record has only one.
    padded = if in_records.size == 1 { entry.slab_bytes } else { entry.slab_bytes.round_up(4) }
    record_bytes = checked_size(record_bytes + padded)
  }

  if end - first.start > record_bytes { fail Problem.bad_header }
  whole_records = if file_size < end { 0 } else { 1 + (file_size - end) / record_bytes }
  records = stated_records else whole_records
  if records > whole_records { fail Problem.cut_short }
  (record_bytes, records)
}

fn checked_size(size: Int?) -> Size {
  number = size else fail Problem.bad_header
  Size.of(number) else fail Problem.bad_header
}

fn Reader.entry(edit self, known: [ListedDimension]) -> Entry {
  name = @name()
  var dimensions = List<Size>(), has_records = false, slab_cells: Size = 1
  for position in 0..@count() {
    id = @count()
    dimension = known.get(id) else fail Problem.bad_header
    dimensions.push(id)
    if dimension.length > 0 {
      slab_cells = checked_size(slab_cells.checked_mul(dimension.length))
    } else if position == 0 {
      has_records = true  // The unlimited dimension is listed with a length of 0.
    } else {
      fail Problem.bad_header
    }
  }

  attributes = @attributes()
  kind = @kind()
  _ = @number(wide: @version == 5)  // The stated size is redundant, and wrong for a huge variable.
  start = checked_size(Int.of(@number(wide: @version != 1)))
  slab_bytes = checked_size(slab_cells * kind.bytes)
  Entry { name, dimensions, attributes, has_records, kind, start, slab_bytes }
}

fn Reader.attributes(edit self) -> List<ListedAttribute> {
  var attributes = List<ListedAttribute>()
  for _ in 0..@list_size(attributes_tag) {
    name = @name()
    kind = @kind()
    attributes.push(ListedAttribute { name, kind, value: @skip_padded(@count() * kind.bytes) })
  }

  attributes
}

// A program that streams its output writes all ones, and leaves the count to the file's size.
fn Reader.record_count(edit self) -> Size? {
  stated = @number(wide: @version == 5)
  streaming = if @version == 5 { u64.max_value() } else { u64(u32.max_value()) }
  if stated == streaming { none } else { checked_size(Int.of(stated)) }
}

fn Reader.list_size(edit self, tag: u32) -> Size {
  found = @word()
  size = @count()
  if found != tag and (found != 0 or size != 0) { fail Problem.bad_header }
  size
}

fn Reader.kind(edit self) -> Kind { Kind.all.get(Int(@word()) - 1) else fail Problem.bad_header }

fn Reader.name(edit self) -> Span {
  name = @skip_padded(@count())
  if @is_wary() and (name.size == 0 or @bytes_at(name.at, 1)[0] == 0) { fail Problem.bad_header }
  name
}

fn Reader.count(edit self) -> Size { checked_size(Int.of(@number(wide: @version == 5))) }

fn Reader.number(edit self, wide: Bool) -> u64 {
  if wide { @bytes(8).load_be64(0) } else { @word() }
}

fn Reader.word(edit self) -> u32 { @bytes(4).load_be32(0) }

fn Reader.bytes(edit self, size: Size) -> edit [u8] fails Problem | io.Error {
  @bytes_at(@skip(size), size)
}

fn Reader.skip_padded(edit self, size: Int) -> Span { Span { at: @skip(size.round_up(4)), size } }

// Moves past `size` bytes, and returns their offset.
fn Reader.skip(edit self, size: Int) -> Size {
  if size > @to - @at { fail Problem.cut_short }
  @at += size
  @at - size
}

// The window only moves forward, so `start` can't be less than it was last time.
fn Reader.bytes_at(edit self, start: Size, size: Size) -> edit [u8] fails io.Error {
  if start + size > @window_at + @window.size {
    buffers.resize(edit @window, min(window_bytes, @to - start))
    @input.read(start, edit @window)
    @window_at = start
  }

  @window[start - @window_at..][..size]
}
