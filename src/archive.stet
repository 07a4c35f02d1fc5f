// The packed file, which holds a whole NetCDF file without loss. Sizes are in LEB128.
//
//   8 bytes       "keepbit" and the format's version, 1
//   a size        that of the NetCDF file
//   a size, bytes the rest: all of that file but its floats, so starting with its header
//   for each variable that holds floats, in the header's order:
//     1 byte        how many fraction bits it keeps
//     a size, bytes for each of its blocks (blocks.stet)
//   4 bytes       the CRC-32C of all that, lowest byte first
import crc
import cursor
import leb128
import parallel
import ./blocks
import ./field { Field, block_cells }
import ./floats { FractionBits }
import ./netcdf { Header }
import ./planes { Damaged }
import ./rounding { Dropped, dropped_bits }

const signature = "keepbit"
const version = 1

pub table Problem | message: LogLine {
  not_packed      | "it isn't a packed file"
  other_version   | "it was packed by another version of keepbits"
  damaged         | "it's damaged or incomplete"
}

// `widths` has the fraction bits that each variable of floats was rounded to.
pub fn pack(file: [u8], header: Header, widths: [FractionBits]) -> List<u8> {
  require widths.size == header.fields().size

  var out = concat([signature, [version]])
  leb128.put(edit out, u64(file.size))
  leb128.put(edit out, u64(file.size - float_bytes(header)))
  each_gap(header, file.size, (from, to) => out.extend(file[from..to]))

  for i, field in header.fields() {
    out.push(u8(widths[i]))
    for block in pack_blocks(file, field, dropped_bits(field.precision, widths[i])) {
      cursor.put_length_prefixed(edit out, block)
    }
  }

  out.put_le32(crc.crc32c(0, out))
  out
}

fn pack_blocks(file: [u8], field: Field, dropped: Dropped) -> List<List<u8>> {
  parallel.filled_by(field.blocks(), block => {
    var cells = List.filled(field.block_size(block) * field.precision.bytes, u8(0))
    field.each_span(block * block_cells * field.precision.bytes, cells.size, (at, from, to) => {
      cells[from..to].copy_from(file[at..][..to - from])
    })

    var room = [u8(0); blocks.block_room]
    size = blocks.pack(cells, field.precision, dropped, edit room)
    copy room[..size]
  })
}

pub fn unpack(packed: [u8]) -> List<u8> fails Problem {
  if not packed.starts_with(signature) { fail Problem.not_packed }
  (start, end) = (signature.size + 1, packed.size - 4)
  if end < start { fail Problem.damaged }
  if packed[signature.size] != version { fail Problem.other_version }
  if crc.crc32c(0, packed[..end]) != packed.load_le32(end) { fail Problem.damaged }
  rebuild(packed[start..end]) catch _ { fail Problem.damaged }
}

type PackedField { field: Field, dropped: Dropped, blocks: List<[u8]> }

// Anyone can work out a checksum, so this still trusts nothing that it reads.
fn rebuild(body: [u8]) -> List<u8> {
  var input = cursor.new(body)
  file_size = input.varint_size()
  rest = input.length_prefixed()
  header = netcdf.read_header(rest, file_size)
  if rest.size + float_bytes(header) != file_size { fail Damaged {} }

  var fields = List<PackedField>()
  for field in header.fields() {
    kept = input.u8()
    if kept > field.precision.fraction_bits { fail Damaged {} }
    var found = List<[u8]>()
    for _ in 0..field.blocks() { found.push(input.length_prefixed()) }
    fields.push(PackedField { field, dropped: dropped_bits(field.precision, kept), blocks: found })
  }

  if not input.is_at_end() { fail Damaged {} }

  // The stated size is only allocated now that there's a block for every part of it.
  var file = List.filled(file_size, u8(0)), used = 0
  each_gap(header, file_size, (from, to) => {
    file[from..to].copy_from(rest[used..][..to - from])
    used += to - from
  })

  for one in fields {
    one.field.edit_blocks(edit file, (block, edit cells) => {
      blocks.unpack(one.blocks[block], one.field.precision, one.dropped, edit cells)
    })
  }

  file
}

fn float_bytes(header: Header) -> Int {
  header.fields().sum(field => field.slabs * field.slab_bytes())
}

// Visits the ranges of bytes that lie around the floats, in order.
fn each_gap(header: Header, file_size: Size, visit: fn(Size, Size)) {
  var at: Size = 0
  header.each_slab((start, size) => {
    visit(at, start)
    at = start + size
  })

  visit(at, file_size)
}
