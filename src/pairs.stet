// Counts how the bits of neighboring cells go together.
import parallel
import ./columns { Counts, add_columns, group_words, max_words }
import ./field { Field }
import ./floats { Cell }
import ./missing { Missing }

// The dimension along which cells are paired. A cell's neighbor is `stride` cells later, unless
// it's the last of its line of `length` cells.
pub data Axis { stride: Size, length: Size } where stride > 0 and length > 0

// Only pairs in which neither cell is missing are counted. For each bit position, the lists have
// the number of pairs with a 1 in the first cell, in the second, and in both.
pub data Tally {
  missing_cells: Int = 0,
  pairs: Int = 0,
  first: Counts = [0; 64],
  second: Counts = [0; 64],
  both: Counts = [0; 64],
}

// A chunk is small enough to stay in the cache, and a job is large enough to be worth a thread.
const chunk_cells = max_words
const job_cells = 32 * chunk_cells
const parts = 64

pub fn tally(file: [u8], field: Field, missing: Missing, axis: Axis) -> Tally {
  parallel.fold(
    field.cells().ceil_div(job_cells),
    parts,
    Tally {},
    (edit total, job) => {
      var chunk = Chunk {}
      for start in job * job_cells..min((job + 1) * job_cells, field.cells()) by chunk_cells {
        chunk.load(file, field, missing, axis, start)
        chunk.add_to(edit total)
      }
    },
    (edit total, take part) => total.add(part),
  )
}

fn Tally.add(edit self, other: Tally) {
  @missing_cells += other.missing_cells
  @pairs += other.pairs
  for position in 0..64 {
    @first[position] += other.first[position]
    @second[position] += other.second[position]
    @both[position] += other.both[position]
  }
}

type ChunkSize = Int where 0 <= it <= chunk_cells

// Some consecutive cells, and their neighbors. The two overlap if the stride is short.
type Chunk {
  size: ChunkSize = 0,
  neighbors_at: ChunkSize = 0,
  cells: [Cell; 2 * chunk_cells] = [0; 2 * chunk_cells],
  present: [u64; 2 * chunk_cells] = [0; 2 * chunk_cells],  // all ones for a cell that isn't missing
  // all ones for the first cell of a pair that counts
  counted: [u64; chunk_cells] = [0; chunk_cells],
  words: [u64; chunk_cells] = [0; chunk_cells],  // scratch space
}

simd fn Chunk.load(edit self, file: [u8], field: Field, missing: Missing, axis: Axis, start: Size) {
  @size = min(chunk_cells, field.cells() - start)
  @neighbors_at = min(axis.stride, @size)
  neighbors: ChunkSize = (field.cells() - start - axis.stride).clamp(0, @size)
  loaded = @neighbors_at + neighbors

  field.load(file, start, edit @cells[..@neighbors_at])
  if neighbors > 0 {
    field.load(file, start + axis.stride, edit @cells[@neighbors_at..loaded])
  }

  missing.mask_present(@cells[..loaded], edit @present[..loaded])

  for i in 0..neighbors { @counted[i] = @present[i] & @present[@neighbors_at + i] }
  @counted[neighbors..].fill(0)
  clear_line_ends(axis, start, edit @counted[..neighbors])
}

// The last cells along the axis come in runs of `stride`, and have no neighbors.
fn clear_line_ends(axis: Axis, start: Size, edit counted: [u64]) {
  period = axis.stride * axis.length
  var run_start = period - axis.stride - start % period
  while run_start < counted.size {
    counted[max(run_start, 0)..min(run_start + axis.stride, counted.size)].fill(0)
    run_start += period
  }
}

simd fn Chunk.add_to(edit self, edit total: Tally) {
  total.missing_cells += @size - count_set(@present[..@size])
  total.pairs += count_set(@counted)

  // A pair that doesn't count becomes two words of zeros, which add nothing.
  size = @size.round_up(group_words)
  (firsts, seconds) = (@cells[..size], @cells[@neighbors_at..][..size])
  edit words = @words[..size]
  for i in 0..size { words[i] = seconds[i] & @counted[i] }
  add_columns(words, edit total.second)
  for i in 0..size { words[i] &= firsts[i] }
  add_columns(words, edit total.both)
  for i in 0..size { words[i] = firsts[i] & @counted[i] }
  add_columns(words, edit total.first)
}

inline fn count_set(masks: [u64]) -> Int {
  var count = 0
  for mask in masks { count += Int(mask & 1) }
  count
}
