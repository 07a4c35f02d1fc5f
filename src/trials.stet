// Tries a width on a variable's cells, without writing them, to see how far they'd move.
import cores
import ./buffers
import ./errors { Errors }
import ./field { block_cells }
import ./floats { FractionBits }
import ./input { Input }
import ./pairs { Subject }
import ./rounding

// Returns the errors of all the cells at a width. Only tests choose the size of a chunk.
pub fn errors_at(
  input: Input,
  subject: Subject,
  kept: FractionBits,
  chunk_bytes: Size = pairs.usual_chunk_bytes,
) -> Errors {
  field = subject.field
  if kept == field.precision.fraction_bits { return Errors {} }
  job_cells = pairs.job_chunks * (chunk_bytes / field.precision.bytes)
  cores.fold(
    buffers.offsets(0, field.cells(), job_cells),
    :any_order,
    Errors {},
    from => try_cells(
      input,
      subject,
      kept,
      from,
      min(from + job_cells, field.cells()),
      chunk_bytes,
    ),
    (edit total, take part) => total.add(part),
  )
}

fn try_cells(
  input: Input,
  subject: Subject,
  kept: FractionBits,
  from: Size,
  to: Size,
  chunk_bytes: Size,
) -> Errors {
  Subject { field, missing, .. } = subject
  width = field.precision.bytes
  chunk_cells = min(chunk_bytes / width, to - from)
  var bytes = List.filled(chunk_cells * width, u8(0)), errors = Errors {}
  var room = List.filled(min(block_cells, chunk_cells) * width, u8(0))
  for start in from..to by chunk_cells {
    edit chunk = bytes[..min(chunk_cells, to - start) * width]
    field.read(input, start, edit chunk)
    for cells in chunk.chunks(room.size) {
      edit rounded = room[..cells.size]
      rounded.copy_from(cells)
      dropped = rounding.dropped_bits(field.precision, kept)
      rounding.round_cells(edit rounded, field.precision, dropped, missing)
      errors.add_cells(cells, rounded, field.precision)
    }
  }

  errors
}
