// Counts how many words have a 1 at each bit position, for all the bits of a row at once.
//
// This is the Harley-Seal method. Each position has a binary counter whose digits are spread over
// several rows, so that a few logical operations add a row to all the counters. Only every 16th row
// makes a carry out of the lowest four digits, and only every 256th one out of the next four.
import masks { Lane16, Lane32 }

// A row is one vector of the widest kind.
pub const row_words = 16
pub const row_bytes = 4 * row_words
pub type Row = [u32; row_words]

// Three series of rows are counted side by side.
pub type Rows = [Row; 3]

inline fn zeros() -> Rows { [[0; row_words]; 3] }

// Rows are added in groups of 16.
pub const group_bytes = 16 * row_bytes

const digit_count = 16
pub const max_groups = (1 << digit_count) / 16 - 1

pub type Counter {
  digits: [Rows; digit_count] = [zeros(); digit_count],
  sixteens: [Rows; 16] = [zeros(); 16],  // scratch space for the carries
  pub readonly groups: Size = 0,
}

pub fn Counter.new() -> Counter { Counter {} }

// `rows` gets the number of a group, and that of a row in it.
pub inline fn Counter.add(edit self, groups: Size, rows: fn(Size, Lane16) -> Rows) {
  require @groups + groups <= max_groups

  for first in 0..groups by 16 {
    count = min(16, groups - first)
    add_groups(edit @digits[..4], edit @sixteens[..count], (i, row) => rows(first + i, row))
    for i in count..16 { @sixteens[i] = zeros() }

    var carry = [zeros()]
    add_groups(edit @digits[4..8], edit carry, (_, row) => @sixteens[row])
    for i in 8..digit_count { carry[0] = carry_save(edit @digits[i], carry[0], zeros()) }
  }

  @groups += groups
}

// Returns a series' number of ones at a bit, in those words of a row that `words` has a bit for.
pub simd fn Counter.count(self, series: Int, bit: Lane32, words: u16) -> Int {
  require 0 <= series < 3

  var total = 0
  for i, digit in @digits {
    ones = masks.bitmask_x16(k => digit[series][k] & (u32(1) << bit) != 0)
    total += (ones & words).count_ones() << i
  }

  total
}

// Adds a group of rows to four digits for each of the carries, which are worth sixteen.
inline fn add_groups(edit digits: [Rows], edit carries: [Rows], rows: fn(Size, Lane16) -> Rows) {
  require digits.size == 4

  var ones = digits[0], twos = digits[1], fours = digits[2], eights = digits[3]
  for group in 0..carries.size {
    first = add_eight(edit ones, edit twos, edit fours, i => rows(group, i))
    second = add_eight(edit ones, edit twos, edit fours, i => rows(group, 8 + i))
    carries[group] = carry_save(edit eights, first, second)
  }

  (digits[0], digits[1], digits[2], digits[3]) = (ones, twos, fours, eights)
}

inline fn add_eight(
  edit ones: Rows,
  edit twos: Rows,
  edit fours: Rows,
  rows: fn(Int) -> Rows,
) -> Rows {
  first = add_four(edit ones, edit twos, i => rows(i))
  second = add_four(edit ones, edit twos, i => rows(4 + i))
  carry_save(edit fours, first, second)
}

inline fn add_four(edit ones: Rows, edit twos: Rows, rows: fn(Int) -> Rows) -> Rows {
  first = carry_save(edit ones, rows(0), rows(1))
  second = carry_save(edit ones, rows(2), rows(3))
  carry_save(edit twos, first, second)
}

// A full adder at each position: adds a and b to the digit, and returns the carry.
inline fn carry_save(edit digit: Rows, a: Rows, b: Rows) -> Rows {
  var carry = zeros()
  for j in 0..3 {
    for k in 0..row_words {
      carry[j][k] = (a[j][k] & b[j][k]) | ((a[j][k] ^ b[j][k]) & digit[j][k])
      digit[j][k] ^= a[j][k] ^ b[j][k]
    }
  }

  carry
}
