// Works out how much each bit of a cell says about the same bit of its neighbor.
import ./floats { Precision }
import ./pairs { Tally }

// Information is kept in billionths of a bit, so that sums and comparisons are exact.
pub const one_bit = 1_000_000_000
pub type Information = Int where 0 <= it <= one_bit

pub data Bit {
  real: Information,  // the mutual information, less what chance would give
  varies: Bool,
}

// `bits` has an item for each position, starting with the sign.
pub data Profile { chance: Information, bits: List<Bit> }

pub fn profile(tally: Tally, precision: Precision) -> Profile {
  chance = chance_information(tally.pairs, precision)
  bits = List.filled_by(precision.bits(), position => {
    (first, second) = (tally.first[position], tally.second[position])
    mutual = mutual_information(tally.pairs, first, second, tally.both[position])
    Bit { real: max(mutual - chance, 0), varies: 0 < first + second < 2 * tally.pairs }
  })

  Profile { chance, bits }
}

// The arguments after `pairs` count those with a 1 in the first cell, in the second, and in both.
fn mutual_information(pairs: Int, first: Int, second: Int, both: Int) -> Information {
  bits = term(pairs, both, first, second)
    + term(pairs, first - both, first, pairs - second)
    + term(pairs, second - both, pairs - first, second)
    + term(pairs, pairs - first - second + both, pairs - first, pairs - second)
  to_information(bits)
}

// One of the four outcomes' part in the sum: p(a, b) log p(a, b) / p(a) p(b).
fn term(pairs: Int, together: Int, row: Int, column: Int) -> F64 {
  if together == 0 { return 0.0 }
  F64(together) / F64(pairs) * (F64(together) * F64(pairs) / (F64(row) * F64(column))).log2()
}

// Returns the information that noise stays under, at all of a variable's bits, 99 times in 100.
//
// For independent bits, 2 ln 2 × pairs × information follows the chi-squared distribution with one
// degree of freedom (the G-test). The limits are the values that it exceeds with a probability of
// 0.01 / 32 and 0.01 / 64, since each bit is another opportunity for a false alarm.
fn chance_information(pairs: Int, precision: Precision) -> Information {
  if pairs == 0 { return one_bit }
  limit = match precision {
    :float32 => 12.993944
    :float64 => 14.295355
  }

  to_information(min(limit / (2.0 * F64(2).ln() * F64(pairs)), 1.0))
}

fn to_information(bits: F64) -> Information {
  (bits * F64(one_bit)).round().to_int(0, one_bit) else panic("a bit can hold from 0 to 1 bit")
}
