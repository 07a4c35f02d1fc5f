// Tells missing cells from measurements.
import ./columns { row_bytes }
import ./floats { Cell, Precision, rank, rank32 }

// A cell is missing if its rank is outside the range, or is one of the markers.
pub type Missing {
  pub readonly lowest: Int,
  pub readonly highest: Int,
  pub readonly markers: List<Int>,
}

// At first only NaNs and infinities are missing.
pub fn Missing.new(precision: Precision) -> Missing {
  largest = rank(precision.largest())
  Missing { lowest: -largest, highest: largest, markers: [] }
}

pub fn Missing.add_marker(edit self, marker: Cell) { @markers.push_unique(rank(marker)) }
pub fn Missing.add_below(edit self, limit: Cell) { @lowest = max(@lowest, rank(limit)) }
pub fn Missing.add_above(edit self, limit: Cell) { @highest = min(@highest, rank(limit)) }

pub inline fn Missing.is_out_of_range(self, cell: Cell) -> Bool {
  (rank(cell) < @lowest) | (rank(cell) > @highest)
}

pub fn Missing.has(self, cell: Cell) -> Bool { @is_out_of_range(cell) or @markers.has(rank(cell)) }

// Whether the limits and the markers are all numbers of this precision.
pub fn Missing.fits(self, precision: Precision) -> Bool {
  precision is :float64
    or (is_float32(@lowest) and is_float32(@highest) and @markers.all(marker => is_float32(marker)))
}

fn is_float32(rank: Int) -> Bool { rank & 0xffff_ffff == 0 }

// The same rule for a row of ranks, at a float's own width. Most variables have just one marker.
pub type RowTest<T> { lowest: T, highest: T, marker: T, other_markers: List<T> }

pub fn Missing.for_float32(self) -> RowTest<i32> {
  require @fits(:float32)

  @row_test(rank => i32(rank >> 32))
}

pub fn Missing.for_float64(self) -> RowTest<Int> { @row_test(rank => rank) }

inline fn Missing.row_test<T>(self, narrow: fn(Int) -> T) -> RowTest<T> {
  RowTest {
    lowest: narrow(@lowest),
    highest: narrow(@highest),
    marker: narrow(@markers.first() else Int.min_value()),  // No cell has that rank.
    other_markers: @markers[min(1, @markers.size)..].map(marker => narrow(marker)),
  }
}

// Returns a bit for each cell that isn't missing.
pub inline fn RowTest.present<T: Ordered + Plain, n>(self, ranks: [T; n]) -> u16 {
  var found = u16(0)
  for k in 0..n {
    is_present = (ranks[k] >= @lowest) & (ranks[k] <= @highest) & (ranks[k] != @marker)
    found |= if is_present { u16(1) << k } else { 0 }
  }

  for marker in @other_markers {
    var differing = u16(0)
    for k in 0..n {
      differing |= if ranks[k] != marker { u16(1) << k } else { 0 }
    }

    found &= differing
  }

  found
}

// Sets a bit for each four bytes of whole rows, to 1 unless they belong to a missing cell.
pub fn Missing.mark_present(self, precision: Precision, bytes: [u8], edit marks: [u8]) {
  require @fits(precision), bytes.size % row_bytes == 0, bytes.size == 32 * marks.size
  tested claim every i in 0..8 * marks.size {
    ((marks[i / 8] >> (i % 8)) & 1 == 0) == @has(precision.load(bytes, 4 * i / precision.bytes))
  }

  match precision {
    :float32 => mark_float32(@for_float32(), bytes, edit marks)
    :float64 => mark_float64(@for_float64(), bytes, edit marks)
  }
}

simd fn mark_float32(rule: RowTest<i32>, bytes: [u8], edit marks: [u8]) {
  require bytes.size == 32 * marks.size

  for row in 0..marks.size / 2 {
    var ranks = [i32(0); 16]
    for k in 0..16 { ranks[k] = rank32(bytes.load_be32(row_bytes * row + 4 * k)) }
    marks.store_le16(2 * row, rule.present(ranks))
  }
}

simd fn mark_float64(rule: RowTest<Int>, bytes: [u8], edit marks: [u8]) {
  require bytes.size == 32 * marks.size

  for row in 0..marks.size / 2 {
    var ranks = [0; 8]
    for k in 0..8 { ranks[k] = rank(bytes.load_be64(row_bytes * row + 8 * k)) }
    marks.store_le16(2 * row, doubled[u8.wrap(rule.present(ranks))])
  }
}

// Each byte, with each of its bits written twice.
const doubled: List<u16> = List.filled_by(256, byte => {
  var bits = u16(0)
  for k in 0..8 {
    bits |= if (byte >> k) & 1 == 1 { u16(3) << (2 * k) } else { 0 }
  }

  bits
})
