// Counts how many words have a 1 at each bit position, for all the bits of a row at once.
//
// This is the Harley-Seal method. Each position has a binary counter whose digits are spread over
// several rows, so that a few logical operations add a row to all the counters. Only every 16th row
// makes a carry out of the lowest four digits, and only every 256th one out of the next four.
import masks { Lane16, Lane32 }
import ./marks { count_in }

part proofs/columns

// A row is one vector of the widest kind.
pub const row_words = 16
pub const row_bytes = 4 * row_words
pub type Row = [u32; row_words]

// Three series of rows are counted side by side.
pub type Rows = [Row; 3]

inline fn zeros() -> Rows { [[0; row_words]; 3] }

// Rows are added in groups of 16.
pub const group_bytes = 16 * row_bytes

const digit_count = 16
pub const max_groups = (1 << digit_count) / 16 - 1

// What's being counted: one bit of a series, in those words of a row that `words` has a bit for.
pub spec data Probe { series: Series, bit: Lane32, words: u16 }
pub type Series = Int where 0 <= it < 3

pub spec fn Probe.ones_in(self, rows: Rows) -> Int {
  opaque

  claim result >= 0

  count_in(0, row_words, k => @finds(rows, k))
}

pub spec fn Probe.finds(self, rows: Rows, k: Int) -> Bool {
  0 <= k < row_words and has_bit(@words, k) and has_bit(rows[@series][k], @bit)
}

pub spec fn Probe.ones_in_all(self, added: [Rows]) -> Int { added.sum(rows => @ones_in(rows)) }

pub spec fn row_in(added: [Rows], group: Int, row: Int) -> Rows {
  opaque
  added.get(16 * group + row) else zeros()
}

pub type Counter {
  digits: [Rows; digit_count] = [zeros(); digit_count],
  sixteens: [Rows; 16] = [zeros(); 16],  // scratch space for the carries
  pub readonly groups: Size = 0,
}
  claim has_room(@digits, @groups)

pub spec fn Counter.total(self, probe: Probe) -> Int { probe.worth(@digits) }

pub fn Counter.new() -> Counter {
  claim every probe: Probe { result.total(probe) == 0 }

  proof zeros_have_no_ones()
  Counter {}
}

// `rows` gets the number of a group, and that of a row in it. `added` lists what it returns.
pub inline fn Counter.add(
  edit self,
  groups: Size,
  rows: fn(Size, Lane16) -> Rows,
  added: ProofOnly<List<Rows>>,
) {
  require @groups + groups <= max_groups
  proved require added.size == 16 * groups
  proved require every group in 0..groups {
    every row in 0..16 { rows(group, row) == row_in(added, group, row) }
  }

  claim every probe: Probe {
    @total(probe) == (old self).total(probe) + probe.ones_in_all(added)
  }

  for first in 0..groups by 16 {
    invariant has_room(@digits, @groups + first) and @groups == old @groups
    invariant every probe: Probe {
      probe.worth(@digits) == probe.worth(old @digits) + probe.ones_in_all(added[..16 * first])
    }

    count = min(16, groups - first)
    spec before = @digits
    spec part = added[16 * first..16 * (first + count)]
    prove every i in 0..count {
      every row in 0..16 { row_in(part, i, row) == row_in(added, first + i, row) }
    }

    add_groups(
      edit @digits[..4],
      edit @sixteens[..count],
      (i, row) => rows(first + i, row),
      proof_only(part),
    )
    overflow = carry_up(edit @digits, edit @sixteens, count)
    proof never_overflows(before, @digits, @groups + first, part, overflow)
  }

  @groups += groups
}

// Adds the first `count` of the carries to the digits above the lowest four, and returns the carry
// out of the highest.
inline fn carry_up(
  edit digits: [Rows; digit_count],
  edit sixteens: [Rows; 16],
  count: Size,
) -> Rows {
  require count <= 16
  claim every probe: Probe {
    probe.worth(digits) + 65_536 * probe.ones_in(result)
      == probe.worth(old digits) + 16 * probe.ones_in_all((old sixteens)[..count])
  }

  for i in count..16 { sixteens[i] = zeros() }
  proof zeros_add_nothing(sixteens, count)

  var carry = [zeros()]
  add_groups(edit digits[4..8], edit carry, (_, row) => sixteens[row], proof_only(sixteens))
  higher = carry_through(edit digits[8..12], carry[0])
  carry_through(edit digits[12..], higher)
}

// Returns a series' number of ones at a bit, in those words of a row that `words` has a bit for.
pub simd fn Counter.count(self, series: Series, bit: Lane32, words: u16) -> Int {
  spec probe = Probe { series, bit, words }
  claim result == @total(probe)

  var total = 0
  for i, digit in @digits {
    invariant total == probe.worth_below(@digits, i)

    ones = masks.bitmask_x16(k => digit[series][k] & (u32(1) << bit) != 0)
    proof counts_a_digit(probe, digit, ones)
    total += (ones & words).count_ones() << i
  }

  proof all_digits_count(probe, @digits)
  total
}

// Adds a group of rows to four digits for each of the carries, which are worth sixteen.
inline fn add_groups(
  edit digits: [Rows],
  edit carries: [Rows],
  rows: fn(Size, Lane16) -> Rows,
  added: ProofOnly<List<Rows>>,
) {
  require digits.size == 4
  proved require added.size == 16 * carries.size
  proved require every group in 0..carries.size {
    every row in 0..16 { rows(group, row) == row_in(added, group, row) }
  }

  claim every probe: Probe {
    probe.worth_of_four(digits, 0) + 16 * probe.ones_in_all(carries)
      == probe.worth_of_four(old digits, 0) + probe.ones_in_all(added)
  }

  var ones = digits[0], twos = digits[1], fours = digits[2], eights = digits[3]
  for group in 0..carries.size {
    invariant every probe: Probe {
      probe.ones_in(ones)
          + 2 * probe.ones_in(twos)
          + 4 * probe.ones_in(fours)
          + 8 * probe.ones_in(eights)
          + 16 * probe.ones_in_all(carries[..group])
        == probe.worth_of_four(old digits, 0) + probe.ones_in_all(added[..16 * group])
    }

    prove every probe: Probe {
      probe.ones_in_all(added[..16 * group + 16])
        == probe.ones_in_all(added[..16 * group])
          + probe.ones_in_four(rows(group, 0), rows(group, 1), rows(group, 2), rows(group, 3))
          + probe.ones_in_four(rows(group, 4), rows(group, 5), rows(group, 6), rows(group, 7))
          + probe.ones_in_four(rows(group, 8), rows(group, 9), rows(group, 10), rows(group, 11))
          + probe.ones_in_four(rows(group, 12), rows(group, 13), rows(group, 14), rows(group, 15))
    } by {
      group_has_sixteen(probe, added, group)
    }

    first = add_eight(edit ones, edit twos, edit fours, i => rows(group, i))
    second = add_eight(edit ones, edit twos, edit fours, i => rows(group, 8 + i))
    carries[group] = carry_save(edit eights, first, second)
  }

  (digits[0], digits[1], digits[2], digits[3]) = (ones, twos, fours, eights)
}

inline fn add_eight(
  edit ones: Rows,
  edit twos: Rows,
  edit fours: Rows,
  rows: fn(Int) -> Rows,
) -> Rows {
  claim every probe: Probe {
    probe.ones_in(ones)
        + 2 * probe.ones_in(twos)
        + 4 * probe.ones_in(fours)
        + 8 * probe.ones_in(result)
      == probe.ones_in(old ones)
        + 2 * probe.ones_in(old twos)
        + 4 * probe.ones_in(old fours)
        + probe.ones_in_four(rows(0), rows(1), rows(2), rows(3))
        + probe.ones_in_four(rows(4), rows(5), rows(6), rows(7))
  }

  first = add_four(edit ones, edit twos, i => rows(i))
  second = add_four(edit ones, edit twos, i => rows(4 + i))
  carry_save(edit fours, first, second)
}

inline fn add_four(edit ones: Rows, edit twos: Rows, rows: fn(Int) -> Rows) -> Rows {
  first = carry_save(edit ones, rows(0), rows(1))
  second = carry_save(edit ones, rows(2), rows(3))
  carry_save(edit twos, first, second)
}

// Adds one row to four digits, and returns the carry.
inline fn carry_through(edit digits: [Rows], added: Rows) -> Rows {
  require digits.size == 4
  claim every probe: Probe {
    probe.worth_of_four(digits, 0) + 16 * probe.ones_in(result)
      == probe.worth_of_four(old digits, 0) + probe.ones_in(added)
  }

  proof zeros_have_no_ones()
  twos = carry_save(edit digits[0], added, zeros())
  fours = carry_save(edit digits[1], twos, zeros())
  eights = carry_save(edit digits[2], fours, zeros())
  carry_save(edit digits[3], eights, zeros())
}

// A full adder at each position: adds a and b to the digit, and returns the carry.
inline fn carry_save(edit digit: Rows, a: Rows, b: Rows) -> Rows {
  claim every probe: Probe {
    probe.ones_in(digit) + 2 * probe.ones_in(result)
      == probe.ones_in(old digit) + probe.ones_in(a) + probe.ones_in(b)
  } by {
    adds_in_each_word(probe, old digit, a, b, digit, result)
  }

  var carry = zeros()
  for j in 0..3 {
    invariant are_added_to(row_words * j, old digit, a, b, digit, carry)

    for k in 0..row_words {
      invariant are_added_to(row_words * j + k, old digit, a, b, digit, carry)

      carry[j][k] = (a[j][k] & b[j][k]) | ((a[j][k] ^ b[j][k]) & digit[j][k])
      digit[j][k] ^= a[j][k] ^ b[j][k]
    }
  }

  carry
}
