// Counts how the bits of neighboring cells go together.
import cores
import masks { Lane32, Lane64 }
import random
import ./chunks
import ./columns { Counter, Probe, Rows, Series, group_bytes, row_bytes, row_words }
import ./floats { Cell, Precision }
import ./input { Input }
import ./marks { count_in, is_marked }
import ./missing { Missing }
import ./subject { Axis, Subject }

part proofs/pairs

// A count for each bit position.
pub type Counts = [Int; 64]

// Only pairs in which neither cell is missing are counted. For each bit position, the lists have
// the number of pairs with a 1 in the first cell, in the second, and in both.
pub data Tally {
  cells: Int = 0,  // how many were looked at
  missing_cells: Int = 0,
  pairs: Int = 0,
  first: Counts = [0; 64],
  second: Counts = [0; 64],
  both: Counts = [0; 64],
}

type Job { subject: Size, from: Size, to: Size }

// Returns a tally for each subject. Only tests choose the size of a chunk.
pub fn tally(
  input: Input,
  subjects: [Subject],
  chunk_bytes: Size = chunks.usual_bytes,
) -> List<Tally> {
  require chunk_bytes >= 8

  var jobs = List<Job>()
  for number, subject in subjects {
    cells = subject.field.cells()
    job_cells = chunks.per_job * (chunk_bytes / subject.field.precision.bytes)
    for from in 0..cells by job_cells {
      jobs.push(Job { subject: number, from, to: min(from + job_cells, cells) })
    }
  }

  run_jobs(input, subjects, jobs, chunk_bytes)
}

// Returns a tally of chunks from all over each subject: one in 64 of them, or all of a small one.
pub fn sample(
  input: Input,
  subjects: [Subject],
  chunk_bytes: Size = chunks.usual_bytes,
) -> List<Tally> {
  require chunk_bytes >= 8

  var jobs = List<Job>(), rng = random.new(1)
  for number, subject in subjects {
    (cells, chunk_cells) = (subject.field.cells(), chunk_bytes / subject.field.precision.bytes)
    for from in chunks.sample_starts(subject.field, chunk_cells, edit rng) {
      jobs.push(Job { subject: number, from, to: min(from + chunk_cells, cells) })
    }
  }

  run_jobs(input, subjects, jobs, chunk_bytes)
}

fn run_jobs(
  input: Input,
  subjects: [Subject],
  take jobs: List<Job>,
  chunk_bytes: Size,
) -> List<Tally> {
  // A file that isn't in the system's cache is quickest to read in its own order.
  jobs.sort_by_int(job => subjects[job.subject].field.offset(job.from))
  cores.fold(
    jobs,
    :any_order,
    List.filled(subjects.size, Tally {}),
    job => (
      job.subject,
      tally_cells(input, subjects[job.subject], job.from, job.to, chunk_bytes, (edit _) => {}),
    ),
    (edit totals, take part) => totals[part.0].add(part.1),
  )
}

pub fn Tally.add(edit self, other: Tally) {
  @cells += other.cells
  @missing_cells += other.missing_cells
  @pairs += other.pairs
  for position in 0..64 {
    @first[position] += other.first[position]
    @second[position] += other.second[position]
    @both[position] += other.both[position]
  }
}

// Counts the pairs whose first cell is in the range. Once a chunk of those cells has been counted,
// `then` may do what it likes with their bytes.
pub fn tally_cells(
  input: Input,
  subject: Subject,
  from: Size,
  to: Size,
  chunk_bytes: Size,
  then: fn(edit [u8]),
) -> Tally {
  Subject { field, missing, axis } = subject
  width = field.precision.bytes
  chunk_cells = min(chunk_bytes / width, to - from)
  var counters = Counters.new(field.precision, axis, chunk_cells)
  var bytes = List.filled(counters.room(), u8(0))
  for start in from..to by chunk_cells {
    // The cells are followed by their neighbors. The two overlap if the stride is short.
    size = min(chunk_cells, to - start)
    neighbors = (field.cells() - start - axis.stride).clamp(0, size)
    if axis.stride <= size {
      field.read(input, start, edit bytes[..min(axis.stride + size, field.cells() - start) * width])
    } else {
      field.read(input, start, edit bytes[..size * width])
      if neighbors > 0 {
        field.read(input, start + axis.stride, edit bytes[size * width..][..neighbors * width])
      }
    }

    counters.add(bytes, missing, start, size, neighbors)
    then(edit bytes[..size * width])
  }

  counters.tally()
}

// These count in words of four bytes, so a float64 is two of them. A list of marks has a bit for
// each word of a chunk.
type Counters {
  precision: Precision,
  axis: Axis,
  present: List<u8>,  // marks the cells that aren't missing
  counted: List<u8>,  // marks the first cell of each pair that counts
  cells: Int = 0,
  missing_words: Int = 0,
  counted_words: Int = 0,
  ones: Counter = Counter.new(),  // in the first cell of each pair, in the second, and in both
}

fn Counters.new(precision: Precision, axis: Axis, chunk_cells: Size) -> Counters {
  claim result.precision == precision and result.axis == axis
  claim result.missing_words == 0 and result.counted_words == 0
  claim every series in 0..3 {
    every position in 0..precision.bits() { result.ones_at(series, position) == 0 }
  }

  size = (chunk_cells * precision.bytes).round_up(group_bytes)
  reach = (min(axis.stride, chunk_cells) * precision.bytes).round_up(row_bytes)
  Counters {
    precision,
    axis,
    present: List.filled((size + reach) / 32 + 8, 0),  // `pair_up` reads a little past the end.
    counted: List.filled(size / 32, 0),
  }
}

// The bytes that a chunk needs, to be padded to whole groups.
fn Counters.room(self) -> Size { 32 * (@present.size - 8) }

// `bytes` has `size` cells from number `start` on, and the neighbors of the first `neighbors`. The
// rule for counting them is written here for one pair and one bit at a time.
spec data Chunk {
  bytes: List<u8>,
  precision: Precision,
  missing: Missing,
  axis: Axis,
  start: Size,
  size: Size,
  neighbors: Size,
}

spec fn Chunk.cell(self, i: Int) -> Cell {
  opaque
  if 0 <= i < @bytes.size / @precision.bytes and @bytes.size <= Size.max_items() {
    @precision.load(@bytes, i)
  } else {
    0
  }
}

spec fn Chunk.neighbor(self, i: Int) -> Cell { @cell(i + min(@axis.stride, @size)) }

spec fn Chunk.is_pair(self, i: Int) -> Bool {
  i < @neighbors
    and not @axis.is_line_end(@start + i)
    and not @missing.has(@cell(i))
    and not @missing.has(@neighbor(i))
}

// The series are those of a Tally: the first cell, the second, and both.
spec fn Chunk.has_one(self, i: Int, series: Int, position: Int) -> Bool {
  opaque
  @is_pair(i)
    and (series == 1 or has_bit(@cell(i), 63 - position))
    and (series == 0 or has_bit(@neighbor(i), 63 - position))
}

spec fn Chunk.missing_cells(self) -> Int { count_in(0, @size, i => @missing.has(@cell(i))) }
spec fn Chunk.pairs(self) -> Int { count_in(0, @size, i => @is_pair(i)) }

spec fn Chunk.ones_at(self, series: Int, position: Int) -> Int {
  count_in(0, @size, i => @has_one(i, series, position))
}

fn Counters.add(
  edit self,
  bytes: [u8],
  missing: Missing,
  start: Size,
  size: Size,
  neighbors: Size,
) {
  require neighbors <= size <= neighbors + @axis.stride

  spec chunk = Chunk {
    bytes,
    precision: old @precision,
    missing,
    axis: old @axis,
    start,
    size,
    neighbors,
  }

  claim @precision == old @precision and @axis == old @axis
  claim @missing_words == old @missing_words + @precision.bytes / 4 * chunk.missing_cells()
  claim @counted_words == old @counted_words + @precision.bytes / 4 * chunk.pairs()
  claim every series in 0..3 {
    every position in 0..@precision.bits() {
      @ones_at(series, position)
        == (old self).ones_at(series, position) + chunk.ones_at(series, position)
    }
  }

  (words, distance) = (words_of(size, @precision), words_of(min(@axis.stride, size), @precision))
  paired = words_of(neighbors, @precision)
  rows = (distance + paired).ceil_div(row_words)
  missing.mark_present(@precision, bytes[..rows * row_bytes], edit @present[..2 * rows])
  proof finds_present(chunk, @present, rows)
  @cells += size
  @missing_words += words - count_marks(@present, words)

  pair_up(@present, distance, edit @counted)
  clear_marks(edit @counted, paired, 8 * @counted.size)
  clear_line_ends(@axis, @precision, start, neighbors, edit @counted)
  proof finds_pairs(chunk, @present, @counted)
  @counted_words += count_marks(@counted, words)
  count_chunk(bytes, distance, @counted, words, edit @ones, proof_only(chunk))
}

inline fn count_chunk(
  bytes: [u8],
  distance: Size,
  counted: [u8],
  words: Size,
  edit ones: Counter,
  chunk: ProofOnly<Chunk>,
) {
  proved require chunk.bytes == bytes,
    chunk.distance() == distance,
    chunk.words(chunk.size) == words
  proved require chunk.is_counted_in(counted), chunk.neighbors <= chunk.size
  claim every series in 0..3 {
    every position in 0..chunk.precision.bits() {
      ones.total(probe_at(series, position, chunk.precision))
        == (old ones).total(probe_at(series, position, chunk.precision))
          + chunk.ones_at(series, position)
    }
  } by {
    counts_ones_at(chunk, series, position, counted)
  }

  count_ones(bytes, bytes[4 * distance..], counted, (4 * words).ceil_div(group_bytes), edit ones)
  prove chunk.is_ready(counted)
}

inline fn words_of(cells: Size, precision: Precision) -> Size {
  match precision {
    :float32 => cells
    :float64 => 2 * cells
  }
}

// The cell that a word is part of.
spec fn cell_of(word: Int, precision: Precision) -> Int {
  if precision is :float32 { word } else { word / 2 }
}

// A pair that doesn't count becomes words of zeros, which add nothing.
simd fn count_ones(firsts: [u8], seconds: [u8], counted: [u8], groups: Size, edit ones: Counter) {
  require groups * group_bytes <= firsts.size, groups * group_bytes <= seconds.size
  require groups * 32 <= counted.size
  claim every probe: Probe {
    ones.total(probe)
      == (old ones).total(probe)
        + count_in(0, 256 * groups, word => adds_one(probe, firsts, seconds, counted, word))
  } by {
    rows_add_their_words(probe, firsts, seconds, counted, 16 * groups)
  }

  ones.add(
    groups,
    (group, row) => load_rows(firsts, seconds, counted, 16 * group + row),
    proof_only(first_rows(firsts, seconds, counted, 16 * groups)),
  )
}

// A word of the first cell of a pair, of the second, or of what they have in common. It's 0 unless
// the pair counts.
spec fn counted_word(series: Int, firsts: [u8], seconds: [u8], counted: [u8], word: Int) -> u32 {
  if not is_marked(counted, word) or word < 0 or 4 * word + 4 > min(firsts.size, seconds.size) {
    return 0
  }

  (first, second) = (firsts.load_le32(4 * word), seconds.load_le32(4 * word))
  if series == 0 { first } else if series == 1 { second } else { first & second }
}

spec fn adds_one(probe: Probe, firsts: [u8], seconds: [u8], counted: [u8], word: Int) -> Bool {
  opaque
  has_bit(probe.words, word % row_words)
    and has_bit(counted_word(probe.series, firsts, seconds, counted, word), probe.bit)
}

inline fn load_rows(firsts: [u8], seconds: [u8], counted: [u8], row: Size) -> Rows {
  require row_bytes * (row + 1) <= min(firsts.size, seconds.size), 2 * (row + 1) <= counted.size
  claim result == rows_at(firsts, seconds, counted, row)

  at = row * row_bytes
  mask = u32(marks.load_16(counted, row))
  var rows = [[u32(0); row_words]; 3]
  for k in 0..row_words { rows[0][k] = firsts.load_le32(at + 4 * k) }
  for k in 0..row_words { rows[1][k] = seconds.load_le32(at + 4 * k) }
  for k in 0..row_words {
    invariant every j in 0..k {
      every series in 0..3 {
        rows[series][j] == counted_word(series, firsts, seconds, counted, 16 * row + j)
      }
    }

    invariant every j in k..row_words {
      rows[0][j] == firsts.load_le32(at + 4 * j) and rows[1][j] == seconds.load_le32(at + 4 * j)
    }

    rows[0][k] = if (mask >> k) & 1 != 0 { rows[0][k] } else { 0 }
    rows[1][k] = if (mask >> k) & 1 != 0 { rows[1][k] } else { 0 }
    rows[2][k] = rows[0][k] & rows[1][k]
  }

  rows
}

fn Counters.tally(self) -> Tally {
  claim result.missing_cells == cell_of(@missing_words, @precision)
    and result.pairs == cell_of(@counted_words, @precision)
  claim every position in 0..@precision.bits() { @is_tallied(result, position) }

  per_cell = words_of(1, @precision)
  var total = Tally {
    cells: @cells,
    missing_cells: @missing_words / per_cell,
    pairs: @counted_words / per_cell,
  }

  for position in 0..@precision.bits() {
    invariant every done in 0..position { @is_tallied(total, done) }

    (bit, words) = (bit_in_word(position), words_with(position, @precision))
    total.first[position] = @ones.count(0, bit, words)
    total.second[position] = @ones.count(1, bit, words)
    total.both[position] = @ones.count(2, bit, words)
  }

  total
}

// A word has the float's highest byte in its lowest.
fn bit_in_word(position: Lane64) -> Lane32 { (position % 32) ^ 7 }

// Returns a bit for each word of a row that has this position of a cell.
fn words_with(position: Lane64, precision: Precision) -> u16 {
  if precision is :float32 { 0xffff } else if position < 32 { 0x5555 } else { 0xaaaa }
}

spec fn probe_at(series: Series, position: Lane64, precision: Precision) -> Probe {
  opaque
  Probe { series, bit: bit_in_word(position), words: words_with(position, precision) }
}

spec fn Counters.ones_at(self, series: Series, position: Lane64) -> Int {
  @ones.total(probe_at(series, position, @precision))
}

spec fn Counters.is_tallied(self, total: Tally, position: Lane64) -> Bool {
  total.first[position] == @ones_at(0, position)
    and total.second[position] == @ones_at(1, position)
    and total.both[position] == @ones_at(2, position)
}

// A chunk's tally is the plain count, in which a pair with a missing cell has no part.
pub fn chunk_is_counted(
  bytes: [u8],
  subject: Subject,
  start: Size,
  size: Size,
  neighbors: Size,
) -> ProofOnly<Bool> {
  claim result

  Subject { field, missing, axis } = subject
  var counters = Counters.new(field.precision, axis, size)
  counters.add(bytes, missing, start, size, neighbors)
  found = counters.tally()
  spec chunk = Chunk { bytes, precision: field.precision, missing, axis, start, size, neighbors }
  proof_only(
    found.missing_cells == chunk.missing_cells()
      and found.pairs == chunk.pairs()
      and every position in 0..field.precision.bits() {
        found.first[position] == chunk.ones_at(0, position)
          and found.second[position] == chunk.ones_at(1, position)
          and found.both[position] == chunk.ones_at(2, position)
      }
  )
}

// Marks each word that's present, if the one at `distance` after it is too.
simd fn pair_up(present: [u8], distance: Size, edit counted: [u8]) {
  claim every word in 0..8 * counted.size {
    is_marked(counted, word) == (is_marked(present, word) and is_marked(present, word + distance))
  } by {
    pairs_up(present, distance, counted, word)
  }

  (firsts, seconds) = (present[..counted.size], present[distance / 8..][..counted.size + 1])
  shift = distance % 8
  for i in 0..counted.size {
    counted[i] = firsts[i] & shifted(seconds[i], seconds[i + 1], shift)
  }
}

// Returns 8 marks that start `shift` places into the first of two bytes.
inline fn shifted(low: u8, high: u8, shift: Size) -> u8 {
  require shift < 8

  u8.wrap((u16(low) | u16(high) << 8) >> shift)
}

// The last cells along the axis come in runs of `stride`, and have no neighbors.
fn clear_line_ends(axis: Axis, precision: Precision, start: Size, size: Size, edit counted: [u8]) {
  proved require every word in words_of(size, precision)..8 * counted.size {
    not is_marked(counted, word)
  }

  claim every word in 0..8 * counted.size {
    is_marked(counted, word)
      == (is_marked(old counted, word) and not axis.is_line_end(start + cell_of(word, precision)))
  }

  if axis.length == 1 { return counted.fill(0) }
  period = axis.stride * axis.length
  var run_start = period - axis.stride - start % period
  spec var line = start / period
  proof ends_of_line(axis, line)
  while run_start < size {
    invariant line >= 0
      and start + run_start == line * period + period - axis.stride
      and run_start + axis.stride > 0
    invariant every word in 0..8 * counted.size {
      is_marked(counted, word)
        == (is_marked(old counted, word)
          and not (cell_of(word, precision) < run_start
            and axis.is_line_end(start + cell_of(word, precision))))
    }

    proof ends_of_line(axis, line + 1)
    run_end = min(run_start + axis.stride, size)
    clear_marks(edit counted, words_of(max(run_start, 0), precision), words_of(run_end, precision))
    run_start += period
    spec line += 1
  }
}

inline fn clear_marks(edit marks: [u8], from: Size, to: Size) {
  claim every i in 0..8 * marks.size {
    is_marked(marks, i) == (is_marked(old marks, i) and not from <= i < to)
  }

  if from >= to { return }
  (first, last) = (from / 8, (to - 1) / 8)
  (before, after) = (~(u8(0xff) <<% (from % 8)), u8(0xfe) <<% ((to - 1) % 8))
  if first == last {
    marks[first] &= before | after
  } else {
    marks[first] &= before
    marks[first + 1..last].fill(0)
    marks[last] &= after
  }
}

// Counts the marks among the first `size`.
simd fn count_marks(marked: [u8], size: Size) -> Int {
  claim result == count_in(0, size, i => is_marked(marked, i))

  var count = 0
  for word in 0..size / 64 {
    invariant count == count_in(0, 64 * word, i => is_marked(marked, i))

    ones = marks.load_64(marked, word)
    proof marks.ones_are_counted(ones, 64 * word, i => is_marked(marked, i))
    count += ones.count_ones()
  }

  for item in size / 64 * 64..size {
    invariant count == count_in(0, item, i => is_marked(marked, i))

    count += Int((marked[item / 8] >> (item % 8)) & 1)
  }

  count
}
