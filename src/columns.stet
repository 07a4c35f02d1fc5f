// Counts how many words have a 1 at each bit position, for all 64 positions at once.
//
// This is the Harley-Seal method. Each position has a binary counter whose digits are spread over
// the words `ones` to `eights`, so that a few logical operations add a word to all the counters.
// Only the carry out of every 16th word has to be taken apart. Four such sets of counters run side
// by side.

// A count for each position, starting from the highest bit.
pub type Counts = [Int; 64]

const lanes = 4
pub const group_words = 16 * lanes

// With more words than this, the sum of the lanes' carries might not fit in a byte.
pub const max_words = 2048

type Row = [u64; lanes]

// Byte b of word j is the count for bit 8 * b + j.
type ByteCounts = [Row; 8]

// Adds the bits of `words` to the counts. Their number has to be a multiple of `group_words`.
pub simd fn add_columns(words: [u64], edit counts: Counts) {
  require words.size <= max_words, words.size % group_words == 0

  var ones = [u64(0); lanes]
  var twos = [u64(0); lanes]
  var fours = [u64(0); lanes]
  var eights = [u64(0); lanes]
  var sixteens = [[u64(0); lanes]; 8]
  for group in 0..words.size / group_words {
    rows = words[group * group_words..][..group_words]
    first = add_eight_rows(rows[..8 * lanes], edit ones, edit twos, edit fours)
    second = add_eight_rows(rows[8 * lanes..], edit ones, edit twos, edit fours)
    spread(carry_save(edit eights, first, second), 0, edit sixteens)
  }

  var units = [[u64(0); lanes]; 8]
  spread(ones, 0, edit units)
  spread(twos, 1, edit units)
  spread(fours, 2, edit units)
  spread(eights, 3, edit units)

  for j in 0..8 {
    (high, low) = (sum_lanes(sixteens[j]), sum_lanes(units[j]))
    for byte in 0..8 {
      counts[63 - 8 * byte - j] += 16 * Int(u8.wrap(high >> (8 * byte)))
        + Int(u8.wrap(low >> (8 * byte)))
    }
  }
}

// Returns the carry, which is worth eight.
inline fn add_eight_rows(words: [u64], edit ones: Row, edit twos: Row, edit fours: Row) -> Row {
  require words.size == 8 * lanes

  first = add_four_rows(words[..4 * lanes], edit ones, edit twos)
  second = add_four_rows(words[4 * lanes..], edit ones, edit twos)
  carry_save(edit fours, first, second)
}

inline fn add_four_rows(words: [u64], edit ones: Row, edit twos: Row) -> Row {
  require words.size == 4 * lanes

  first = carry_save(edit ones, row(words, 0), row(words, 1))
  second = carry_save(edit ones, row(words, 2), row(words, 3))
  carry_save(edit twos, first, second)
}

inline fn row(words: [u64], number: Size) -> Row {
  require (number + 1) * lanes <= words.size

  var loaded = [u64(0); lanes]
  for k in 0..lanes { loaded[k] = words[number * lanes + k] }
  loaded
}

// A full adder at each position: adds a and b to the digit, and returns the carry.
inline fn carry_save(edit digit: Row, a: Row, b: Row) -> Row {
  var carry = [u64(0); lanes]
  for k in 0..lanes {
    carry[k] = (a[k] & b[k]) | ((a[k] ^ b[k]) & digit[k])
    digit[k] ^= a[k] ^ b[k]
  }

  carry
}

// Adds 2^weight to the count of each bit that's set. The bytes are separate counters, and
// `max_words` keeps each from carrying into the next, so here and in `sum_lanes` nothing wraps.
inline fn spread(bits: Row, weight: Int, edit counts: ByteCounts) {
  require 0 <= weight <= 3

  for j in 0..8 {
    for k in 0..lanes {
      counts[j][k] +%= ((bits[k] >> j) & 0x0101_0101_0101_0101) << weight
    }
  }
}

inline fn sum_lanes(counts: Row) -> u64 { counts[0] +% counts[1] +% counts[2] +% counts[3] }
