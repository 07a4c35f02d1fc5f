// Rebuilds a NetCDF file from a packed one (archive.stet).
//
// The packed file has one variable after another, while the NetCDF file may have a slab of each in
// every record. So a first pass finds the blocks, and then any part of the file can be rebuilt.
// Anyone can work out a checksum, so this trusts nothing that it reads.
import crc
import cursor
import io
import leb128
import ./archive { signature, version }
import ./blocks
import ./buffers
import ./chunks
import ./field { Field, block_cells }
import ./input { Input }
import ./netcdf { Header }
import ./output { Output }
import ./planes { Damaged }
import ./rounding { Dropped, dropped_bits }

pub table Problem | message: LogLine {
  not_packed      | "it isn't a packed file"
  other_version   | "it was packed by another version of keepbits"
  damaged         | "it's damaged or incomplete"
}

// Where everything is in a packed file, whose checksum has been checked.
pub type Index {
  pub readonly file_size: Size,
  header: Header,
  rest_at: Size,  // the offset of all that isn't floats
  fields: List<PackedField>,
}

// `marks` has the offset of every so many blocks, and then that of their end.
type PackedField { field: Field, dropped: Dropped, marks: List<Size> }

const marked_blocks = 8
const checksum_bytes = 4

// Only tests choose how much is read at a time.
pub fn read_index(edit input: Input, chunk_bytes: Size = chunks.usual_bytes) -> Index
    fails Problem | io.Error {
  require chunk_bytes > 0

  if not input.held.starts_with(signature) { fail Problem.not_packed }
  if input.size < signature.size + 1 + checksum_bytes { fail Problem.damaged }
  if input.held[signature.size] != version { fail Problem.other_version }
  find_blocks(edit input, chunk_bytes) catch e {
    if e is io.Error(error) { fail error }
    fail Problem.damaged
  }
}

fn find_blocks(edit input: Input, chunk_bytes: Size) -> Index {
  end = input.size - checksum_bytes
  var start = cursor.new(input.held[..min(input.held.size, end)])
  _ = start.bytes(signature.size + 1)
  file_size = start.varint_size()
  rest_size = start.varint_size()
  rest_at = start.position()
  if rest_size > end - rest_at { fail Damaged {} }
  header = find_header(edit input, rest_at, rest_at + rest_size, file_size, chunk_bytes)
  if rest_size + header.floats_before(file_size) != file_size { fail Damaged {} }
  fields = scan_and_check(input, header.fields(), rest_at + rest_size, chunk_bytes)
  Index { file_size, header, rest_at, fields }
}

// Earlier versions packed some odd headers that look like data, so the checksum has the last word.
fn find_header(
  edit input: Input,
  from: Size,
  to: Size,
  file_size: Size,
  chunk_bytes: Size,
) -> Header {
  netcdf.read_header(edit input, from, to, file_size) catch netcdf.Problem(_) {
    _ = scan_and_check(input, [], input.size - checksum_bytes, chunk_bytes)
    netcdf.read_header(edit input, from, to, file_size, trusted_bytes: to - from)
  }
}

// Checks the whole file's checksum, and finds these fields' blocks, which have to fill it from
// offset `first` up to the checksum.
fn scan_and_check(
  input: Input,
  fields: [Field],
  first: Size,
  chunk_bytes: Size,
) -> List<PackedField> {
  end = input.size - checksum_bytes

  // Each chunk has a little of the next, so that the size of any block that starts in it is whole.
  scan = buffers.fold(
    buffers.offsets(0, end, chunk_bytes),
    Scan { fields, next: first, end },
    (at, edit chunk) => {
      buffers.resize(edit chunk, min(chunk_bytes + leb128.max_size, end - at))
      input.read(at, edit chunk)
      at
    },
    (edit so_far, at, chunk) => so_far.add(at, chunk, min(chunk_bytes, end - at)),
  )

  var stated = [u8(0); checksum_bytes]
  input.read(end, edit stated)
  if scan.checksum != stated.load_le32(0) or not scan.is_complete() { fail Damaged {} }
  scan.found
}

// Follows the blocks' sizes through the packed file, and works out its checksum.
type Scan {
  fields: List<Field>,
  next: Size,  // the offset of the next width, or block's size
  end: Size,
  found: List<PackedField> = [],
  blocks_left: Size = 0,  // in the last of those
  checksum: u32 = 0,
}

// `chunk` starts at offset `at`, and its first `size` bytes are its own.
fn Scan.add(edit self, at: Size, chunk: [u8], size: Size) {
  @checksum = crc.crc32c(@checksum, chunk[..size])
  while @next < at + size {
    var input = cursor.new(chunk[@next - at..])
    if @blocks_left == 0 {
      field = @fields.get(@found.size) else fail Damaged {}
      kept = input.u8()
      if kept > field.precision.fraction_bits { fail Damaged {} }
      (@next, @blocks_left) = (@next + 1, field.blocks())
      @found.push(PackedField {
        field,
        dropped: dropped_bits(field.precision, kept),
        marks: [@next],
      })
    } else {
      block_size = input.varint_size()
      if block_size > @end - @next - input.position() { fail Damaged {} }
      (@next, @blocks_left) = (@next + input.position() + block_size, @blocks_left - 1)
      edit last = @found[@found.size - 1]
      if @blocks_left == 0 or (last.field.blocks() - @blocks_left) % marked_blocks == 0 {
        last.marks.push(@next)
      }
    }
  }
}

fn Scan.is_complete(self) -> Bool { @found.size == @fields.size and @blocks_left == 0 }

// The stated size is only written now that there's a block for every part of it.
pub fn Index.rebuild(self, input: Input, edit out: Output) fails Problem | io.Error {
  out.add_parts(@file_size, @part_bytes(), (at, edit part) => @read(input, at, edit part))
}

// A block that lies in several parts is unpacked for each. So a part is about twice the size of a
// block of each variable in the records, or more.
fn Index.part_bytes(self) -> Size {
  one_of_each = @fields.sum(one => if one.field.slabs > 1 {
    min(one.field.cells(), block_cells) * one.field.precision.bytes
  } else {
    0
  })

  max(2 * one_of_each, 1).round_up(output.write_bytes)
}

// Fills `part` with the NetCDF file's bytes from offset `at` on.
fn Index.read(self, input: Input, at: Size, edit part: [u8]) fails Problem | io.Error {
  end = at + part.size
  (from, to) = (at - @header.floats_before(at), end - @header.floats_before(end))
  if from < to {
    var rest = List.filled(to - from, u8(0)), used = 0
    input.read(@rest_at + from, edit rest)
    @header.each_gap(at, end, (start, stop) => {
      part[start - at..stop - at].copy_from(rest[used..][..stop - start])
      used += stop - start
    })
  }

  for one in @fields {
    one.read(input, at, edit part) catch e {
      if e is io.Error(error) { fail error }
      fail Problem.damaged
    }
  }
}

fn PackedField.read(self, input: Input, at: Size, edit part: [u8]) {
  (from, to) = (@field.bytes_before(at), @field.bytes_before(at + part.size))
  if from == to { return }
  block_bytes = block_cells * @field.precision.bytes
  (first, end) = (from / block_bytes, to.ceil_div(block_bytes))
  start = @marks[first / marked_blocks]
  var packed = List.filled(@marks[end.ceil_div(marked_blocks)] - start, u8(0))
  input.read(start, edit packed)

  var sizes = cursor.new(packed), cells = List.filled(block_bytes, u8(0))
  for _ in 0..first % marked_blocks { _ = sizes.length_prefixed() }
  for block in first..end {
    blocks.unpack(
      sizes.length_prefixed(),
      @field.block_size(block),
      @field.precision,
      @dropped,
      edit cells,
    )
    (before, skipped) = (block * block_bytes, max(from, block * block_bytes))
    @field.scatter(cells[skipped - before..min(to - before, block_bytes)], skipped, at, edit part)
  }
}
