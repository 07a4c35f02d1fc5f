part of bitplanes

spec fn word_at(plane: Plane, w: Int) -> u64 {
  opaque

  require 0 <= w < 64
  claim every k in 0..64 { has_bit(result, k) == is_marked(plane, 64 * w + k) }

  plane.load_le64(8 * w)
}

// The codes of a word's cells, with 0 for those that are skipped.
spec fn codes(plane: Plane, above: Plane, skipped: Plane, w: Int) -> u64 {
  require 0 <= w < 64

  (word_at(plane, w) ^ word_at(above, w)) & ~word_at(skipped, w)
}

// For each place, the last bit before it that isn't skipped, or `first` if there's none.
spec fn carried(bits: u64, skips: u64, first: Bool) -> u64 {
  sum = skips +% (bits <<% 1)
  (if first { sum +% 1 } else { sum }) ^ skips
}

proof fn addition_carries(bits: u64, skips: u64, first: Bool) {
  require bits & skips == 0

  spec last = carried(bits, skips, first)
  claim has_bit(last, 0) == first by bits
  claim every k in 0..63 {
    has_bit(last, k + 1) == if has_bit(skips, k) { has_bit(last, k) } else { has_bit(bits, k) }
  } by bits

  claim (if has_bit(skips, 63) { has_bit(last, 63) } else { has_bit(bits, 63) })
    == if skips == u64.max_value() { first } else { last_is_one(bits, skips) } by bits
}

proof fn carries_in_word(plane: Plane, above: Plane, skipped: Plane, w: Int) {
  require 0 <= w < 64

  spec bits = codes(plane, above, skipped, w)
  spec skips = word_at(skipped, w)
  spec first = last_code(plane, above, skipped, 64 * w)
  claim every k in 0..64 {
    has_bit(bits, k) == (code(plane, above, 64 * w + k) and not is_marked(skipped, 64 * w + k))
  }

  claim every k in 0..64 {
    has_bit(carried(bits, skips, first), k) == last_code(plane, above, skipped, 64 * w + k)
  }

  claim last_code(plane, above, skipped, 64 * w + 64)
    == if skips == u64.max_value() { first } else { last_is_one(bits, skips) }

  addition_carries(bits, skips, first)
}

proof fn carries_across_words(
  plane: Plane,
  above: Plane,
  skipped: Plane,
  ends_in_one: u64,
  all_skipped: u64,
) {
  require every w in 0..64 {
    has_bit(ends_in_one, w) == last_is_one(codes(plane, above, skipped, w), word_at(skipped, w))
  }

  require every w in 0..64 {
    has_bit(all_skipped, w) == (word_at(skipped, w) == u64.max_value())
  }

  claim every w in 0..64 {
    has_bit(carried(ends_in_one, all_skipped, false), w) == last_code(plane, above, skipped, 64 * w)
  }

  addition_carries(ends_in_one, all_skipped, false)
  prove every w in 0..64 {
    last_code(plane, above, skipped, 64 * w + 64)
      == if has_bit(all_skipped, w) {
        last_code(plane, above, skipped, 64 * w)
      } else {
        has_bit(ends_in_one, w)
      }
  } by {
    carries_in_word(plane, above, skipped, w)
  }
}

spec fn are_changes(found: u64, plane: Plane, above: Plane, skipped: Plane, w: Int) -> Bool {
  every k in 0..64 {
    has_bit(found, k)
      == (last_code(plane, above, skipped, 64 * w + k + 1)
        != last_code(plane, above, skipped, 64 * w + k))
  }
}

proof fn finds_changes_in_word(plane: Plane, above: Plane, skipped: Plane, w: Int) {
  require 0 <= w < 64

  spec bits = codes(plane, above, skipped, w)
  spec skips = word_at(skipped, w)
  spec last = carried(bits, skips, last_code(plane, above, skipped, 64 * w))
  claim are_changes((bits ^ (last ^ skips)) & ~skips, plane, above, skipped, w)

  carries_in_word(plane, above, skipped, w)
}

proof fn xor_runs_in_word(changes: Plane, w: Int) {
  require 0 <= w < 64
  claim every k in 0..64 {
    has_bit(running_xor(word_at(changes, w)), k)
      == (is_odd(changes, 64 * w + k + 1) != is_odd(changes, 64 * w))
  }
}

proof fn flips_across_words(changes: Plane, flips: u64) {
  require every w in 0..64 {
    has_bit(flips, w) == (running_xor(word_at(changes, w)) >= 1 << 63)
  }

  claim every w in 0..64 {
    has_bit(running_xor(flips) <<% 1, w) == is_odd(changes, 64 * w)
  }

  prove every w in 0..64 {
    has_bit(flips, w) == (is_odd(changes, 64 * w + 64) != is_odd(changes, 64 * w))
  } by {
    xor_runs_in_word(changes, w)
  }
}

spec fn is_undone(found: u64, changes: Plane, above: Plane, w: Int) -> Bool {
  every k in 0..64 {
    (has_bit(found, k) != is_marked(above, 64 * w + k)) == is_odd(changes, 64 * w + k + 1)
  }
}

proof fn undoes_changes_in_word(changes: Plane, above: Plane, w: Int) {
  require 0 <= w < 64

  spec bits = running_xor(word_at(changes, w))
  claim is_undone(
    (if is_odd(changes, 64 * w) { ~bits } else { bits }) ^ word_at(above, w),
    changes,
    above,
    w,
  )
}

spec fn top_bits(byte: u8, count: Int) -> u8 {
  opaque

  require 0 <= count <= 8
  claim if count == 0 { result == 0 }
  claim if count == 8 { result == byte }

  byte & u8.wrap(u16(0xff00) >> count)
}

proof fn adds_a_bit(byte: u8, bit: Int) {
  require 0 <= bit < 8
  claim top_bits(byte, bit + 1)
    == if has_bit(byte, 7 - bit) {
      top_bits(byte, bit) +% (u8(0x80) >> bit)
    } else {
      top_bits(byte, bit)
    }
}

pub proof fn changes_add_up(plane: Plane, above: Plane, skipped: Plane) {
  claim every end in 0..block_cells + 1 {
    is_odd(changes_of(plane, above, skipped), end) == last_code(plane, above, skipped, end)
  }
}

pub proof fn padding_never_changes(plane: Plane, above: Plane, skipped: Plane, size: Int) {
  require 0 <= size, every i in size..block_cells { is_marked(skipped, i) }

  spec changes = changes_of(plane, above, skipped)
  claim every at in size.ceil_div(8)..plane_bytes { changes[at] == 0 }
}
