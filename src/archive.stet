// The packed file, which holds a whole NetCDF file without loss. Sizes are in LEB128.
//
//   8 bytes       "keepbit" and the format's version, 1
//   a size        that of the NetCDF file
//   a size, bytes the rest: all of that file but its floats, so starting with its header
//   for each variable that holds floats, in the header's order:
//     1 byte        how many fraction bits it keeps
//     a size, bytes for each of its blocks (blocks.stet)
//   4 bytes       the CRC-32C of all that, lowest byte first
import crc
import cursor
import leb128
import ./blocks
import ./buffers
import ./field { block_cells }
import ./input { Input }
import ./netcdf { Header }
import ./output { Output }
import ./pairs { Subject, Tally }
import ./plan { Plan, Survey }

pub const signature = "keepbit"
pub const version = 1

// Adds bytes to the output, and to its checksum.
type Writer { out: Output, checksum: u32 = 0 }

fn Writer.add(edit self, bytes: [u8]) {
  @checksum = crc.crc32c(@checksum, bytes)
  @out.add(bytes)
}

// The input is read this much at a time, which stays in the cache and is a whole number of blocks.
const chunk_bytes = pairs.usual_chunk_bytes
const job_chunks = 4

// Measures, rounds and packs each variable, and returns their plans.
//
// A variable is packed by its guessed plan in the same pass that measures it, since reading takes
// longer than either. If the guess turns out to be wrong, it's packed again.
pub fn pack(
  input: Input,
  header: Header,
  survey: Survey,
  guesses: [Plan],
  edit out: Output,
) -> List<Plan> {
  require guesses.size == header.fields().size

  var writer = Writer { out: out.take() }, start = concat([signature, [version]])
  leb128.put(edit start, u64(input.size))
  leb128.put(edit start, u64(input.size - header.floats_before(input.size)))
  writer.add(start)

  var buffer = List.filled(min(chunk_bytes, input.size), u8(0))
  header.each_gap(0, input.size, (from, to) => {
    for at in from..to by chunk_bytes {
      edit chunk = buffer[..min(chunk_bytes, to - at)]
      input.read(at, edit chunk)
      writer.add(chunk)
    }
  })

  var plans = List<Plan>()
  for number, guess in guesses {
    (size, checksum) = (writer.out.size, writer.checksum)
    plan = survey.plan(number, writer.add_variable(input, survey.subject(number), guess))
    if plan.kept != guess.kept {
      writer.out.truncate(size)
      writer.checksum = checksum
      _ = writer.add_variable(input, survey.subject(number), plan)
    }

    plans.push(plan)
  }

  writer.out.add(writer.checksum.le_bytes())
  out = writer.out.take()
  plans
}

// Returns the tally of the variable's cells, as they were before they were rounded.
fn Writer.add_variable(edit self, input: Input, subject: Subject, plan: Plan) -> Tally {
  @add([u8(plan.kept)])
  (cells, job_cells) = (plan.field.cells(), job_chunks * chunk_bytes / plan.field.precision.bytes)
  (writer, tally) = buffers.fold(
    buffers.offsets(0, cells, job_cells),
    (Writer { out: @out.take(), checksum: @checksum }, Tally {}),
    (from, edit packed) => pack_cells(
      input,
      subject,
      plan,
      from,
      min(from + job_cells, cells),
      edit packed,
    ),
    (edit so_far, part, packed) => {
      so_far.0.add(packed)
      so_far.1.add(part)
    },
  )

  self = writer
  tally
}

fn pack_cells(
  input: Input,
  subject: Subject,
  plan: Plan,
  from: Size,
  to: Size,
  edit packed: List<u8>,
) -> Tally {
  precision = plan.field.precision
  block_bytes = block_cells * precision.bytes
  var room = List.filled(blocks.block_room, u8(0))
  packed.clear()
  pairs.tally_cells(input, subject, from, to, chunk_bytes, (edit chunk) => {
    for at in 0..chunk.size by block_bytes {
      edit cells = chunk[at..min(at + block_bytes, chunk.size)]
      plan.round(edit cells)
      size = blocks.pack(cells, precision, plan.dropped(), edit room)
      cursor.put_length_prefixed(edit packed, room[..size])
    }
  })
}
