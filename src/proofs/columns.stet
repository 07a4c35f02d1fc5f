part of columns

// The number that four digits make, from one of them up.
spec fn Probe.worth_of_four(self, digits: [Rows], from: Int) -> Int {
  require 0 <= from, from + 4 <= digits.size

  @ones_in(digits[from])
    + 2 * @ones_in(digits[from + 1])
    + 4 * @ones_in(digits[from + 2])
    + 8 * @ones_in(digits[from + 3])
}

spec fn Probe.worth(self, digits: [Rows; digit_count]) -> Int {
  @worth_of_four(digits, 0)
    + 16 * @worth_of_four(digits, 4)
    + 256 * @worth_of_four(digits, 8)
    + 4096 * @worth_of_four(digits, 12)
}

spec fn Probe.worth_below(self, digits: [Rows; digit_count], end: Int) -> Int {
  if not 0 < end <= digit_count { return 0 }
  @worth_below(digits, end - 1) + (@ones_in(digits[end - 1]) << (end - 1))
}

proof fn all_digits_count(probe: Probe, digits: [Rows; digit_count]) {
  claim probe.worth_below(digits, digit_count) == probe.worth(digits)
}

proof fn counts_a_digit(probe: Probe, digit: Rows, ones: u16) {
  require every k in 0..16 {
    has_bit(ones, k) == (digit[probe.series][k] & (u32(1) << probe.bit) != 0)
  }

  claim (ones & probe.words).count_ones() == probe.ones_in(digit)

  marks.ones_are_counted(ones & probe.words, 0, k => probe.finds(digit, k))
}

proof fn zeros_have_no_ones() {
  claim every probe: Probe { probe.ones_in(zeros()) == 0 }
}

proof fn zeros_add_nothing(rows: [Rows], count: Int) {
  require 0 <= count <= rows.size, every i in count..rows.size { rows[i] == zeros() }
  claim every probe: Probe { probe.ones_in_all(rows) == probe.ones_in_all(rows[..count]) }
}

// The first words of the digit have had a and b added, and the others are as they were.
spec fn are_added_to(end: Int, before: Rows, a: Rows, b: Rows, digit: Rows, carry: Rows) -> Bool {
  every j in 0..3 {
    every k in 0..row_words {
      if row_words * j + k < end {
        is_sum(before[j][k], a[j][k], b[j][k], digit[j][k], carry[j][k])
      } else {
        digit[j][k] == before[j][k]
      }
    }
  }
}

spec fn is_sum(before: u32, a: u32, b: u32, digit: u32, carry: u32) -> Bool {
  digit == before ^ (a ^ b) and carry == (a & b) | ((a ^ b) & before)
}

proof fn adds_in_each_word(probe: Probe, before: Rows, a: Rows, b: Rows, digit: Rows, carry: Rows) {
  require are_added_to(3 * row_words, before, a, b, digit, carry)
  claim probe.ones_in(digit) + 2 * probe.ones_in(carry)
    == probe.ones_in(before) + probe.ones_in(a) + probe.ones_in(b)

  prove every k in 0..row_words {
    Int(probe.finds(digit, k)) + 2 * Int(probe.finds(carry, k))
      == Int(probe.finds(before, k)) + Int(probe.finds(a, k)) + Int(probe.finds(b, k))
  }
}

spec fn Probe.ones_in_four(self, a: Rows, b: Rows, c: Rows, d: Rows) -> Int {
  @ones_in(a) + @ones_in(b) + @ones_in(c) + @ones_in(d)
}

spec fn Probe.ones_in_quarter(self, added: [Rows], group: Int, row: Int) -> Int {
  @ones_in_four(
    row_in(added, group, row),
    row_in(added, group, row + 1),
    row_in(added, group, row + 2),
    row_in(added, group, row + 3),
  )
}

proof fn four_more(probe: Probe, added: [Rows], group: Int, row: Int) {
  spec from = 16 * group + row

  require 0 <= from, from + 4 <= added.size

  claim probe.ones_in_all(added[..from + 4])
    == probe.ones_in_all(added[..from]) + probe.ones_in_quarter(added, group, row)
}

proof fn group_has_sixteen(probe: Probe, added: [Rows], group: Int) {
  require 0 <= group, 16 * group + 16 <= added.size
  claim probe.ones_in_all(added[..16 * group + 16])
    == probe.ones_in_all(added[..16 * group])
      + probe.ones_in_quarter(added, group, 0)
      + probe.ones_in_quarter(added, group, 4)
      + probe.ones_in_quarter(added, group, 8)
      + probe.ones_in_quarter(added, group, 12)

  four_more(probe, added, group, 0)
}

// No one position has counted more than the rows of these groups.
spec fn has_room(digits: [Rows; digit_count], groups: Int) -> Bool {
  opaque
  every probe: Probe {
    not probe.is_one_word() or probe.worth(digits) <= 16 * groups
  }
}

spec fn Probe.is_one_word(self) -> Bool { count_in(0, row_words, k => has_bit(@words, k)) <= 1 }

proof fn one_word_has_room(probe: Probe, before: [Rows; digit_count], groups: Int, added: [Rows]) {
  require has_room(before, groups), probe.is_one_word()
  claim probe.worth(before) + probe.ones_in_all(added) <= 16 * groups + added.size

  prove every rows in added { probe.ones_in(rows) <= 1 }
}

spec fn Probe.word(self, k: Lane16) -> Probe { Probe { ..self, words: u16(1) << k } }

proof fn word_is_one_word(probe: Probe, k: Lane16, rows: Rows) {
  claim probe.word(k).is_one_word()
  claim if probe.finds(rows, k) { probe.word(k).ones_in(rows) > 0 }

  prove every j in 0..row_words { has_bit(probe.word(k).words, j) == (j == k) }
  prove every end in 0..row_words + 1 {
    count_in(0, end, j => has_bit(probe.word(k).words, j)) == Int(k < end)
  }
}

proof fn never_overflows(
  before: [Rows; digit_count],
  digits: [Rows; digit_count],
  groups: Int,
  added: [Rows],
  overflow: Rows,
) {
  require has_room(before, groups), added.size % 16 == 0, groups + added.size / 16 <= max_groups
  require every probe: Probe {
    probe.worth(digits) + 65_536 * probe.ones_in(overflow)
      == probe.worth(before) + probe.ones_in_all(added)
  }

  claim every probe: Probe { probe.ones_in(overflow) == 0 } by {
    prove every k in 0..row_words { not probe.finds(overflow, k) } by {
      word_is_one_word(probe, k, overflow)
      one_word_has_room(probe.word(k), before, groups, added)
    }
  }

  claim has_room(digits, groups + added.size / 16)

  prove every probe: Probe {
    not probe.is_one_word() or probe.worth(digits) <= 16 * groups + added.size
  } by {
    one_word_has_room(probe, before, groups, added)
  }
}
