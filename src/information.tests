test "mutual information, worked by hand" {
  expect mutual_information(100, 50, 50, 50) == one_bit  // The neighbor is always the same,
  expect mutual_information(100, 50, 50, 0) == one_bit   // or always the opposite.
  expect mutual_information(100, 20, 50, 10) == 0        // They're independent.
  expect mutual_information(100, 100, 100, 100) == 0     // They never change.
  expect mutual_information(0, 0, 0, 0) == 0
  expect mutual_information(80, 40, 40, 30) == 188_721_876  // 1 - H(1/4)
}

fn entropy(counts: [Int]) -> F64 {
  shares = counts.filter(count => count > 0).map(count => F64(count) / F64(counts.sum()))
  -shares.sum(share => share * share.log2())
}

test "agrees with H(a) + H(b) - H(a, b)" (outcomes: [u32; 4], is_huge: Bool) {
  counts = outcomes.map(n => Int(n) * if is_huge { 1_000_003 } else { 1 })
  (neither, only_first, only_second, both) = (counts[0], counts[1], counts[2], counts[3])
  (first, second) = (only_first + both, only_second + both)
  pairs = neither + only_first + only_second + both
  expected = entropy([first, pairs - first])
    + entropy([second, pairs - second])
    - entropy([neither, only_first, only_second, both])
  expect F64(mutual_information(pairs, first, second, both)).is_near(expected * 1e9, 0.51)
}

test "the limits are exceeded by chance once in 100 variables" {
  precision = each(Precision.all)
  statistic = 2.0 * F64(2).ln() * 1000.0 * F64(chance_information(1000, precision)) / 1e9
  expect ((statistic / 2.0).sqrt().erfc() * F64(precision.bits())).is_near(0.01, 1e-6)
}

test "chance is taken off each bit's information" {
  var tally = Tally { pairs: 80 }
  (tally.first[9], tally.second[9], tally.both[9]) = (40, 40, 30)
  (tally.first[10], tally.second[10], tally.both[10]) = (40, 40, 25)
  (tally.first[11], tally.second[11], tally.both[11]) = (80, 80, 80)
  found = profile(tally, :float32)
  expect found.bits[9] == Bit { real: 188_721_876 - found.chance, varies: true }
  expect found.bits[10] == Bit { real: 0, varies: true }
  expect found.bits[11] == Bit { real: 0, varies: false } and found.bits[0] == found.bits[11]
}

test "with a handful of pairs, even a perfect match could be chance" {
  expect chance_information(each(0..=9), each(Precision.all)) == one_bit
}
