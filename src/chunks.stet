// How much of the input is read at a time, and which chunks of a variable make up a sample.
import random
import ./field { Field }

// A chunk is small enough to stay in the cache, and is a whole number of blocks.
pub const usual_bytes = 128 * 1024

// This many chunks make a job that's large enough to be worth a thread.
pub const per_job = 16

// A job that packs has fewer, since all that it makes waits in memory until its turn to be written.
pub const per_packing_job = 4

// Returns the first cell of each chunk of a sample. Even steps could land on the same latitude
// every time.
pub fn sample_starts(field: Field, chunk_cells: Size, edit rng: random.Rng) -> List<Size> {
  chunks = field.cells().ceil_div(chunk_cells)
  step = (chunks / 32).clamp(1, 64)
  var starts = List<Size>()
  for first in 0..chunks by step {
    starts.push((first + rng.below(min(step, chunks - first))) * chunk_cells)
  }

  starts
}
