// Tries widths on a variable's cells, without writing them, to see how far they'd move.
//
// A wider width can have a larger error, so none can be skipped on the strength of its neighbors.
// But any block that breaks a bound rules its width out, so one pass can rule out many.
import cores
import random
import ./bounds { Bound, are_met }
import ./buffers
import ./chunks
import ./errors { Errors }
import ./field { block_cells }
import ./floats { FractionBits, Precision }
import ./input { Input }
import ./rounding
import ./subject { Subject }

// A width, and the errors of the cells that have been tried at it.
pub data Trial { kept: FractionBits, errors: Errors = Errors {} }

// No bit is lost, none is added without a bound, and the errors meet every bound.
pub spec fn Trial.follows(
  self,
  start: FractionBits,
  bounds: [Bound],
  precision: Precision,
) -> Bool {
  (@kept == start or start < @kept <= precision.fraction_bits and bounds.size > 0)
    and are_met(bounds, @errors, precision)
}

// Returns the first width from `start` on that meets the bounds, with the errors of all the cells.
// Only tests choose the size of a chunk.
pub fn fewest_within(
  input: Input,
  subject: Subject,
  bounds: [Bound],
  start: FractionBits,
  chunk_bytes: Size = chunks.usual_bytes,
) -> Trial {
  claim if succeeds { result.follows(start, bounds, subject.field.precision) }

  field = subject.field
  chunk_cells = chunk_bytes / field.precision.bytes
  var kept = start

  // A sample usually rules out all that there is to, which saves a pass.
  if not bounds.is_empty() {
    var rng = random.new(1)
    sample = chunks.sample_starts(field, chunk_cells, edit rng)
    kept = try_jobs(input, subject, bounds, kept, sample, chunk_cells, chunk_cells).kept
  }

  job_cells = chunks.per_job * chunk_cells
  jobs = buffers.offsets(0, field.cells(), job_cells)
  loop {
    trial = try_jobs(input, subject, bounds, kept, jobs, job_cells, chunk_cells)
    if trial.kept == kept { return trial }
    kept = trial.kept
  }
}

// Each job is the number of its first cell. If the width rises, the errors are of only some cells,
// and the others may yet rule the new width out.
fn try_jobs(
  input: Input,
  subject: Subject,
  bounds: [Bound],
  kept: FractionBits,
  jobs: [Size],
  job_cells: Size,
  chunk_cells: Size,
) -> Trial {
  claim if succeeds { result.follows(kept, bounds, subject.field.precision) }

  if kept == subject.field.precision.fraction_bits { return Trial { kept } }
  parts = cores.map(jobs, from => {
    to = min(from + job_cells, subject.field.cells())
    try_cells(input, subject, bounds, kept, from, to, min(chunk_cells, to - from))
  })

  var total = Trial { kept }
  for part in parts { total.add(part) }

  total
}

fn Trial.add(edit self, other: Trial) {
  if other.kept > @kept { self = other } else if other.kept == @kept { @errors.add(other.errors) }
}

fn try_cells(
  input: Input,
  subject: Subject,
  bounds: [Bound],
  kept: FractionBits,
  from: Size,
  to: Size,
  chunk_cells: Size,
) -> Trial {
  claim if succeeds { result.follows(kept, bounds, subject.field.precision) }

  width = subject.field.precision.bytes
  var bytes = List.filled(chunk_cells * width, u8(0)), trial = Trial { kept }
  var room = List.filled(min(block_cells, chunk_cells) * width, u8(0))
  for start in from..to by chunk_cells {
    edit chunk = bytes[..min(chunk_cells, to - start) * width]
    subject.field.read(input, start, edit chunk)
    for cells in chunk.chunks(room.size) {
      trial.add_block(cells, subject, bounds, edit room[..cells.size])
    }
  }

  trial
}

// Widens the trial until these cells meet the bounds, as they all do with every bit.
fn Trial.add_block(edit self, cells: [u8], subject: Subject, bounds: [Bound], edit rounded: [u8]) {
  require rounded.size == cells.size
  proved require are_met(bounds, @errors, subject.field.precision)
  claim @follows(old @kept, bounds, subject.field.precision)

  // The errors are of the same rounding that's written.
  claim if @kept < subject.field.precision.fraction_bits {
    rounding.are_rounded(
      rounded,
      cells,
      subject.field.precision,
      rounding.dropped_bits(subject.field.precision, @kept),
      subject.missing,
    )
      and @errors.are_largest(
        if @kept == old @kept { old @errors } else { Errors {} },
        cells,
        rounded,
        subject.field.precision,
        cells.size / subject.field.precision.bytes,
      )
  }

  precision = subject.field.precision
  while @kept < precision.fraction_bits {
    invariant @errors == if @kept == old @kept { old @errors } else { Errors {} }

    rounded.copy_from(cells)
    dropped = rounding.dropped_bits(precision, @kept)
    rounding.round_cells(edit rounded, precision, dropped, subject.missing)
    prove every i in 0..cells.size / precision.bytes {
      errors.is_near(precision.load(cells, i), precision.load(rounded, i), precision)
    } by {
      errors.rounding_is_near(precision.load(cells, i), precision, dropped, subject.missing)
    }

    @errors.add_cells(cells, rounded, precision)
    if are_met(bounds, @errors, precision) { return }
    self = Trial { kept: @kept + 1 }
  }
}
