// The packed file, which holds a whole NetCDF file without loss. Sizes are in LEB128.
//
//   8 bytes       "keepbit" and the format's version, 1
//   a size        that of the NetCDF file
//   a size, bytes the rest: all of that file but its floats, so starting with its header
//   for each variable that holds floats, in the header's order:
//     1 byte        how many fraction bits it keeps
//     a size, bytes for each of its blocks (blocks.stet)
//   4 bytes       the CRC-32C of all that, lowest byte first
import cores
import crc
import cursor
import leb128
import ./blocks
import ./field { block_cells }
import ./input { Input }
import ./netcdf { Header }
import ./output { Output }
import ./plan { Plan }

pub const signature = "keepbit"
pub const version = 1

// Adds bytes to the output, and to its checksum.
type Writer { out: Output, checksum: u32 = 0 }

fn Writer.add(edit self, bytes: [u8]) {
  @checksum = crc.crc32c(@checksum, bytes)
  @out.add(bytes)
}

// The input is read this much at a time, which stays in the cache and is a whole number of blocks.
const chunk_bytes = 128 * 1024
const job_chunks = 4

// Rounds each variable as its plan says, and packs the file that results.
pub fn pack(input: Input, header: Header, plans: [Plan], edit out: Output) {
  require plans.size == header.fields().size

  var writer = Writer { out: out.take() }, start = concat([signature, [version]])
  leb128.put(edit start, u64(input.size))
  leb128.put(edit start, u64(input.size - header.floats_before(input.size)))
  writer.add(start)

  var buffer = List.filled(min(chunk_bytes, input.size), u8(0))
  header.each_gap(0, input.size, (from, to) => {
    for at in from..to by chunk_bytes {
      edit chunk = buffer[..min(chunk_bytes, to - at)]
      input.read(at, edit chunk)
      writer.add(chunk)
    }
  })

  for plan in plans {
    writer.add([u8(plan.kept)])
    job_cells = job_chunks * chunk_bytes / plan.field.precision.bytes
    writer = cores.fold(
      List.filled_by(plan.field.cells().ceil_div(job_cells), i => i * job_cells),
      :in_order,
      writer,
      from => pack_cells(input, plan, from, min(from + job_cells, plan.field.cells())),
      (edit so_far, take packed) => so_far.add(packed),
    )
  }

  writer.out.add(writer.checksum.le_bytes())
  out = writer.out.take()
}

fn pack_cells(input: Input, plan: Plan, from: Size, to: Size) -> List<u8> {
  precision = plan.field.precision
  chunk_cells = min(chunk_bytes / precision.bytes, to - from)
  var buffer = List.filled(chunk_cells * precision.bytes, u8(0)), packed = List<u8>()
  var room = List.filled(blocks.block_room, u8(0))
  for first in from..to by chunk_cells {
    edit chunk = buffer[..min(chunk_cells, to - first) * precision.bytes]
    plan.field.read(input, first, edit chunk)
    block_bytes = block_cells * precision.bytes
    for at in 0..chunk.size by block_bytes {
      edit cells = chunk[at..min(at + block_bytes, chunk.size)]
      plan.round(edit cells)
      size = blocks.pack(cells, precision, plan.dropped(), edit room)
      cursor.put_length_prefixed(edit packed, room[..size])
    }
  }

  packed
}
