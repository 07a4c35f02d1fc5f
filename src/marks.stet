// Bytes that have a bit for each item of a list, with the first item's in the lowest bit of the
// first byte. The busy loops handle many such marks at a time, while their claims speak of one.

pub spec fn is_marked(marks: [u8], item: Int) -> Bool {
  opaque
  0 <= item < 8 * marks.size and has_bit(marks[item / 8], item % 8)
}

// Returns the marks of the items from `16 * row` on.
pub inline fn load_16(marks: [u8], row: Size) -> u16 {
  require 2 * row + 2 <= marks.size
  claim every k in 0..16 { has_bit(result, k) == is_marked(marks, 16 * row + k) }

  marks.load_le16(2 * row)
}

pub inline fn store_16(edit marks: [u8], row: Size, mask: u16) {
  require 2 * row + 2 <= marks.size
  claim every i in 0..8 * marks.size {
    is_marked(marks, i)
      == if i / 16 == row { has_bit(mask, i % 16) } else { is_marked(old marks, i) }
  }

  marks.store_le16(2 * row, mask)
}

// Returns the marks of the items from `64 * word` on.
pub inline fn load_64(marks: [u8], word: Size) -> u64 {
  require 8 * word + 8 <= marks.size
  claim every k in 0..64 { has_bit(result, k) == is_marked(marks, 64 * word + k) }

  marks.load_le64(8 * word)
}

pub inline fn store_64(edit marks: [u8], word: Size, mask: u64) {
  require 8 * word + 8 <= marks.size
  claim every i in 0..8 * marks.size {
    is_marked(marks, i)
      == if i / 64 == word { has_bit(mask, i % 64) } else { is_marked(old marks, i) }
  }

  marks.store_le64(8 * word, mask)
}
