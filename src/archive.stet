// The packed file, which holds a whole NetCDF file without loss. Sizes are in LEB128.
//
//   8 bytes       "keepbit" and the format's version, 1
//   a size        that of the NetCDF file
//   a size, bytes the rest: all of that file but its floats, so starting with its header
//   for each variable that holds floats, in the header's order:
//     1 byte        how many fraction bits it keeps
//     a size, bytes for each of its blocks (blocks.stet)
//   4 bytes       the CRC-32C of all that, lowest byte first
import crc
import cursor
import leb128
import ./blocks
import ./buffers
import ./chunks
import ./field { block_cells }
import ./input { Input }
import ./netcdf { Header }
import ./output { Output }
import ./pairs { Tally }
import ./plan { Plan }
import ./rounding
import ./subject { Subject }
import ./survey { Survey }

pub const signature = "keepbit"
pub const version = 1

// Adds bytes to the output, and to its checksum.
type Writer { out: Output, checksum: u32 = 0 }

fn Writer.add(edit self, bytes: [u8]) {
  @checksum = crc.crc32c(@checksum, bytes)
  @out.add(bytes)
}

// Measures, rounds and packs each variable, and returns their plans.
//
// A variable is packed by its guessed plan in the same pass that measures it, since reading takes
// longer than either. If the guess turns out to be wrong, it's packed again.
pub fn pack(
  input: Input,
  header: Header,
  survey: Survey,
  guesses: [Plan],
  edit out: Output,
) -> List<Plan> {
  require guesses.size == header.fields().size
  proved require survey.fits(guesses)
  claim if succeeds {
    result.size == guesses.size
      and every number, plan in result { Writer.add_measured(number: number) returned plan }
  }

  var writer = Writer { out: out.take() }, start = concat([signature, [version]])
  leb128.put(edit start, u64(input.size))
  leb128.put(edit start, u64(input.size - header.floats_before(input.size)))
  writer.add(start)

  var buffer = List.filled(min(chunks.usual_bytes, input.size), u8(0))
  header.each_gap(0, input.size, (from, to) => {
    for at in from..to by chunks.usual_bytes {
      edit chunk = buffer[..min(chunks.usual_bytes, to - at)]
      input.read(at, edit chunk)
      writer.add(chunk)
    }
  })

  var plans = List<Plan>()
  for number, guess in guesses {
    plans.push(writer.add_measured(input, survey, number, guess))
  }

  writer.out.add(writer.checksum.le_bytes())
  out = writer.out.take()
  plans
}

// Adds a variable at the width that its count gives, and returns that plan.
fn Writer.add_measured(edit self, input: Input, survey: Survey, number: Size, guess: Plan) -> Plan {
  proved require survey.is_for(guess, number), survey.is_bounded(guess)
  claim if succeeds { survey.is_bounded(result) }
  claim if succeeds {
    any Writer.add_variable(_, _, subject, _) returned tally {
      subject == survey.subject(number) and survey.is_plan_of(result, number, tally)
    }
  }

  // Each try starts from the same place, and the last is at the plan's width.
  claim before Writer.add_variable(writer, _, _, _) {
    writer.out.size == old @out.size and writer.checksum == old @checksum
  }

  claim if succeeds {
    last Writer.add_variable(_, _, _, used) returned _ and used.rounds_as(result)
  }

  (size, checksum) = (@out.size, @checksum)
  tally = @add_variable(input, survey.subject(number), guess)
  plan = survey.bounded(input, number, survey.plan_from_full_tally(number, tally), guess)
  if plan.kept != guess.kept {
    @out.truncate(size)
    @checksum = checksum
    _ = @add_variable(input, survey.subject(number), plan)
  }

  plan
}

// Returns the tally of the variable's cells, as they were before they were rounded.
fn Writer.add_variable(edit self, input: Input, subject: Subject, plan: Plan) -> Tally {
  claim before pack_cells(_, counted, used, _, _, _) { counted == subject and used == plan }

  @add([u8(plan.kept)])
  cells = plan.field.cells()
  job_cells = chunks.per_packing_job * chunks.usual_bytes / plan.field.precision.bytes
  (writer, tally) = buffers.fold(
    buffers.offsets(0, cells, job_cells),
    (Writer { out: @out.take(), checksum: @checksum }, Tally {}),
    (from, edit packed) => pack_cells(
      input,
      subject,
      plan,
      from,
      min(from + job_cells, cells),
      edit packed,
    ),
    (edit so_far, part, packed) => {
      so_far.0.add(packed)
      so_far.1.add(part)
    },
  )

  self = writer
  tally
}

fn pack_cells(
  input: Input,
  subject: Subject,
  plan: Plan,
  from: Size,
  to: Size,
  edit packed: List<u8>,
) -> Tally {
  claim before pack_block(used, _, _, _) { used == plan }

  precision = plan.field.precision
  block_bytes = block_cells * precision.bytes
  var room = List.filled(blocks.block_room, u8(0))
  packed.clear()
  pairs.tally_cells(input, subject, from, to, chunks.usual_bytes, (edit chunk) => {
    for at in 0..chunk.size by block_bytes {
      edit cells = chunk[at..min(at + block_bytes, chunk.size)]
      pack_block(plan, edit cells, edit room, edit packed)
    }
  })
}

fn pack_block(plan: Plan, edit cells: [u8], edit room: [u8], edit packed: List<u8>) {
  spec precision = plan.field.precision
  claim before blocks.pack(rounded, used, dropped, _) {
    used == precision
      and dropped == plan.dropped()
      and rounding.are_rounded(rounded, old cells, precision, dropped, plan.missing)
  }

  plan.round(edit cells)
  size = blocks.pack(cells, plan.field.precision, plan.dropped(), edit room)
  cursor.put_length_prefixed(edit packed, room[..size])
}
