// Bytes that have a bit for each item of a list, with the first item's in the lowest bit of the
// first byte. The busy loops handle many such marks at a time, while their claims speak of one.

pub spec fn is_marked(marks: [u8], item: Int) -> Bool {
  opaque
  0 <= item < 8 * marks.size and has_bit(marks[item / 8], item % 8)
}

// Returns the marks of the items from `16 * row` on.
pub inline fn load_16(marks: [u8], row: Size) -> u16 {
  require 2 * row + 2 <= marks.size
  claim every k in 0..16 { has_bit(result, k) == is_marked(marks, 16 * row + k) }

  marks.load_le16(2 * row)
}

pub inline fn store_16(edit marks: [u8], row: Size, mask: u16) {
  require 2 * row + 2 <= marks.size
  claim every i in 0..8 * marks.size {
    is_marked(marks, i)
      == if i / 16 == row { has_bit(mask, i % 16) } else { is_marked(old marks, i) }
  }

  marks.store_le16(2 * row, mask)
}

// Returns the marks of the items from `64 * word` on.
pub inline fn load_64(marks: [u8], word: Size) -> u64 {
  require 8 * word + 8 <= marks.size
  claim every k in 0..64 { has_bit(result, k) == is_marked(marks, 64 * word + k) }

  marks.load_le64(8 * word)
}

pub inline fn store_64(edit marks: [u8], word: Size, mask: u64) {
  require 8 * word + 8 <= marks.size
  claim every i in 0..8 * marks.size {
    is_marked(marks, i)
      == if i / 64 == word { has_bit(mask, i % 64) } else { is_marked(old marks, i) }
  }

  marks.store_le64(8 * word, mask)
}

// The word whose first `count` bits are set as `is_set` says.
pub spec fn word_of(count: Int, is_set: fn(Int) -> Bool) -> u64 {
  opaque

  require 0 <= count <= 64
  claim every k in 0..64 { has_bit(result, k) == (k < count and is_set(k)) }

  if count == 0 { return 0 }
  word_of(count - 1, is_set) | if is_set(count - 1) { u64(1) <<% (count - 1) } else { 0 }
}

pub proof fn same_bits_are_equal(a: u64, b: u64) {
  claim if every k in 0..64 { has_bit(a, k) == has_bit(b, k) } { a == b } by bits
}

// The number of items in a range that pass a test.
pub spec fn count_in(from: Int, to: Int, passes: fn(Int) -> Bool) -> Int {
  range_list(from, to).count(passes)
}

// A word's count of ones is that of the items which it has marks for.
pub proof fn ones_are_counted(word: u64, first: Int, passes: fn(Int) -> Bool) {
  require every k in 0..64 { has_bit(word, k) == passes(first + k) }
  claim word.count_ones() == count_in(first, first + 64, passes)

  prove every n in 0..65 { count_ones(word, n) == count_in(first, first + n, passes) }
}

pub proof fn has_byte(marks: [u8], at: Int) {
  require 0 <= at < marks.size
  claim every k in 0..8 { has_bit(marks[at], k) == is_marked(marks, 8 * at + k) }
}

pub proof fn same_bytes_are_equal(a: u8, b: u8) {
  claim if every k in 0..8 { has_bit(a, k) == has_bit(b, k) } { a == b } by bits
}

pub proof fn same_marks_are_equal(a: [u8], b: [u8]) {
  require a.size == b.size, every i in 0..8 * a.size { is_marked(a, i) == is_marked(b, i) }
  claim a == b

  prove every at in 0..a.size { a[at] == b[at] } by { has_byte(a, at) }
}
