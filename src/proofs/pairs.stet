part of pairs

spec fn rows_at(firsts: [u8], seconds: [u8], counted: [u8], row: Int) -> Rows {
  opaque

  claim every series in 0..3 {
    every k in 0..row_words {
      result[series][k] == counted_word(series, firsts, seconds, counted, 16 * row + k)
    }
  }

  var rows = [[u32(0); row_words]; 3]
  for k in 0..row_words {
    invariant every series in 0..3 {
      every j in 0..k {
        rows[series][j] == counted_word(series, firsts, seconds, counted, 16 * row + j)
      }
    }

    rows[0][k] = counted_word(0, firsts, seconds, counted, 16 * row + k)
    rows[1][k] = counted_word(1, firsts, seconds, counted, 16 * row + k)
    rows[2][k] = counted_word(2, firsts, seconds, counted, 16 * row + k)
  }

  rows
}

spec fn first_rows(firsts: [u8], seconds: [u8], counted: [u8], count: Int) -> [Rows] {
  claim result.size == max(count, 0)
    and every row in 0..count { result[row] == rows_at(firsts, seconds, counted, row) }

  if count <= 0 {
    []
  } else {
    first_rows(firsts, seconds, counted, count - 1) + [rows_at(firsts, seconds, counted, count - 1)]
  }
}

proof fn row_adds_its_words(probe: Probe, firsts: [u8], seconds: [u8], counted: [u8], row: Int) {
  require row >= 0

  spec rows = rows_at(firsts, seconds, counted, row)
  claim probe.ones_in(rows)
    == count_in(16 * row, 16 * row + 16, word => adds_one(probe, firsts, seconds, counted, word))

  prove every k in 0..16 {
    probe.finds(rows, k) == adds_one(probe, firsts, seconds, counted, 16 * row + k)
  }

  prove every end in 0..17 {
    count_in(0, end, k => probe.finds(rows, k))
      == count_in(16 * row, 16 * row + end, word => adds_one(probe, firsts, seconds, counted, word))
  }
}

proof fn rows_add_their_words(
  probe: Probe,
  firsts: [u8],
  seconds: [u8],
  counted: [u8],
  count: Int,
) {
  require count >= 0
  claim probe.ones_in_all(first_rows(firsts, seconds, counted, count))
    == count_in(0, 16 * count, word => adds_one(probe, firsts, seconds, counted, word))

  if count > 0 {
    rows_add_their_words(probe, firsts, seconds, counted, count - 1)
    row_adds_its_words(probe, firsts, seconds, counted, count - 1)
  }
}

proof fn pairs_up(present: [u8], distance: Int, counted: [u8], word: Int) {
  spec at = word / 8

  require distance >= 0, 0 <= word < 8 * counted.size, distance / 8 + counted.size < present.size
  require counted[at]
    == present[at]
      & shifted(present[distance / 8 + at], present[distance / 8 + at + 1], distance % 8)

  claim is_marked(counted, word)
    == (is_marked(present, word) and is_marked(present, word + distance))
}

proof fn ends_of_line(axis: Axis, line: Int) {
  require line >= 0

  spec period = axis.stride * axis.length
  claim every cell in line * period..line * period + period {
    axis.is_line_end(cell) == (cell >= line * period + period - axis.stride)
  }
}

// A cell that has two words is counted twice.
proof fn words_count_as_cells(
  precision: Precision,
  size: Int,
  of_word: fn(Int) -> Bool,
  of_cell: fn(Int) -> Bool,
) {
  spec per_cell = precision.bytes / 4

  require size >= 0,
    every word in 0..per_cell * size { of_word(word) == of_cell(cell_of(word, precision)) }

  claim count_in(0, per_cell * size, of_word) == per_cell * count_in(0, size, of_cell) by {
    cases precision
  }

  if size > 0 {
    words_count_as_cells(precision, size - 1, of_word, of_cell)
    if precision is :float64 {
      prove count_in(0, 2 * size, of_word)
        == count_in(0, 2 * size - 1, of_word) + Int(of_word(2 * size - 1))
    }
  }
}

spec fn Chunk.words(self, cells: Int) -> Int {
  if @precision is :float32 { cells } else { 2 * cells }
}

spec fn Chunk.distance(self) -> Int { @words(min(@axis.stride, @size)) }

spec fn Chunk.is_present_in(self, present: [u8]) -> Bool {
  every word in 0..@distance() + @words(@neighbors) {
    is_marked(present, word) == (not @missing.has(@cell(cell_of(word, @precision))))
  }
}

proof fn finds_present(chunk: Chunk, present: [u8], rows: Int) {
  require chunk.size <= chunk.neighbors + chunk.axis.stride,
    chunk.distance() + chunk.words(chunk.neighbors) <= 16 * rows
  require row_bytes * rows <= chunk.bytes.size <= Size.max_items(), 2 * rows <= present.size
  require every word in 0..16 * rows {
    is_marked(present[..2 * rows], word)
      == (not chunk.missing.has(
        chunk.precision.load(chunk.bytes[..row_bytes * rows], 4 * word / chunk.precision.bytes)
      ))
  }

  claim chunk.is_present_in(present)
  claim count_in(0, chunk.words(chunk.size), word => is_marked(present, word))
    == chunk.words(chunk.size - chunk.missing_cells())

  prove every word in 0..16 * rows {
    is_marked(present, word) == (not chunk.missing.has(chunk.cell(cell_of(word, chunk.precision))))
  } by {
    cases chunk.precision
    prove is_marked(present, word) == is_marked(present[..2 * rows], word)
    prove chunk.cell(cell_of(word, chunk.precision))
      == chunk.precision.load(chunk.bytes[..row_bytes * rows], 4 * word / chunk.precision.bytes)
  }

  words_count_as_cells(
    chunk.precision,
    chunk.size,
    word => is_marked(present, word),
    i => not chunk.missing.has(chunk.cell(i)),
  )
}

spec fn Chunk.is_counted_in(self, counted: [u8]) -> Bool {
  every word in 0..8 * counted.size {
    is_marked(counted, word) == @is_pair(cell_of(word, @precision))
  }
}

proof fn finds_pairs(chunk: Chunk, present: [u8], counted: [u8]) {
  require chunk.is_present_in(present), chunk.neighbors <= chunk.size
  require every word in 0..8 * counted.size {
    is_marked(counted, word)
      == (word < chunk.words(chunk.neighbors)
        and is_marked(present, word)
        and is_marked(present, word + chunk.distance())
        and not chunk.axis.is_line_end(chunk.start + cell_of(word, chunk.precision)))
  }

  claim chunk.is_counted_in(counted)
  claim if chunk.words(chunk.size) <= 8 * counted.size {
    count_in(0, chunk.words(chunk.size), word => is_marked(counted, word))
      == chunk.words(chunk.pairs())
  }

  if chunk.words(chunk.size) <= 8 * counted.size {
    words_count_as_cells(
      chunk.precision,
      chunk.size,
      word => is_marked(counted, word),
      i => chunk.is_pair(i),
    )
  }
}

// The word that has a position of a cell.
spec fn word_with(cell: Int, position: Int, precision: Precision) -> Int {
  if precision is :float32 { cell } else { 2 * cell + position / 32 }
}

proof fn is_bit_of_cell(chunk: Chunk, i: Int, position: Lane64) {
  require 0 <= i < chunk.bytes.size / chunk.precision.bytes,
    chunk.bytes.size <= Size.max_items(),
    position < chunk.precision.bits()

  spec at = 4 * word_with(i, position, chunk.precision)
  claim has_bit(chunk.bytes.load_le32(at), bit_in_word(position))
    == has_bit(chunk.cell(i), 63 - position)

  floats.loads_bytes(chunk.precision, chunk.bytes, i)
  spec swapped = chunk.cell(i).swap_bytes()
  prove chunk.bytes.load_le32(at)
    == if position < 32 { u32.wrap(swapped) } else { u32.wrap(swapped >> 32) }

  swapping_moves_a_bit(chunk.cell(i), position)
}

proof fn swapping_moves_a_bit(cell: Cell, position: Lane64) {
  spec word = if position < 32 {
    u32.wrap(cell.swap_bytes())
  } else {
    u32.wrap(cell.swap_bytes() >> 32)
  }

  claim has_bit(word, bit_in_word(position)) == has_bit(cell, 63 - position) by bits
}

// What `count_ones` is given, once the pairs have been marked.
spec fn Chunk.is_ready(self, counted: [u8]) -> Bool {
  @is_counted_in(counted)
    and @neighbors <= @size
    and @bytes.size <= Size.max_items()
    and 4 * (@distance() + @words(@size)) <= @bytes.size
    and @words(@size) <= 8 * counted.size
}

spec fn Chunk.adds_one(self, probe: Probe, counted: [u8], word: Int) -> Bool {
  4 * @distance() <= @bytes.size
    and adds_one(probe, @bytes, @bytes[4 * @distance()..], counted, word)
}

proof fn counts_a_word(chunk: Chunk, series: Series, position: Lane64, counted: [u8], word: Int) {
  require chunk.is_ready(counted), position < chunk.precision.bits(), word >= 0

  spec i = cell_of(word, chunk.precision)
  spec probe = probe_at(series, position, chunk.precision)
  claim chunk.adds_one(probe, counted, word)
    == (word == word_with(i, position, chunk.precision) and chunk.has_one(i, series, position))

  spec seconds = chunk.bytes[4 * chunk.distance()..]
  prove has_bit(probe.words, word % row_words) == (word == word_with(i, position, chunk.precision))

  prove is_marked(counted, word) == chunk.is_pair(i)
  if chunk.is_pair(i) {
    is_bit_of_cell(chunk, i, position)
    is_bit_of_cell(chunk, i + min(chunk.axis.stride, chunk.size), position)
    prove seconds.load_le32(4 * word) == chunk.bytes.load_le32(4 * (word + chunk.distance()))
  }
}

proof fn counts_cells(chunk: Chunk, series: Series, position: Lane64, counted: [u8], cells: Int) {
  require chunk.is_ready(counted), position < chunk.precision.bits(), cells >= 0

  spec probe = probe_at(series, position, chunk.precision)
  claim count_in(0, chunk.words(cells), word => chunk.adds_one(probe, counted, word))
      == count_in(0, min(cells, chunk.size), i => chunk.has_one(i, series, position)) by {
    cases chunk.precision
  }

  if cells > 0 {
    spec end = chunk.words(cells)
    counts_cells(chunk, series, position, counted, cells - 1)
    counts_a_word(chunk, series, position, counted, end - 1)
    if chunk.precision is :float64 {
      counts_a_word(chunk, series, position, counted, end - 2)
      prove count_in(0, end, word => chunk.adds_one(probe, counted, word))
        == count_in(0, end - 1, word => chunk.adds_one(probe, counted, word))
          + Int(chunk.adds_one(probe, counted, end - 1))
    }
  }
}

proof fn counts_ones_at(chunk: Chunk, series: Series, position: Lane64, counted: [u8]) {
  require chunk.is_ready(counted), position < chunk.precision.bits()

  spec words = 256 * (4 * chunk.words(chunk.size)).ceil_div(group_bytes)
  spec probe = probe_at(series, position, chunk.precision)
  claim count_in(
    0,
    words,
    word => adds_one(probe, chunk.bytes, chunk.bytes[4 * chunk.distance()..], counted, word),
  ) == chunk.ones_at(series, position)

  counts_cells(chunk, series, position, counted, cell_of(words, chunk.precision))
}
