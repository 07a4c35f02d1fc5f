import random

test "agrees with counting a bit at a time" (seed: u32, sizes: [u8; 2], mask: u32, chosen: u16) {
  var rng = random.new(seed), counter = Counter.new(), words = List<u32>()
  series = rng.below(3)
  for size in sizes {
    groups = Int(size) % 20
    var added = List.filled(16 * groups, zeros())
    for edit rows in added {
      for k in 0..row_words {
        rows[series][k] = u32.wrap(rng.next()) | mask
        if (chosen >> k) & 1 == 1 { words.push(rows[series][k]) }
      }
    }

    counter.add(groups, (group, row) => added[16 * group + row], proof_only(added))
  }

  for bit in 0..32 {
    expect counter.count(series, bit, chosen) == words.count(word => (word >> bit) & 1 == 1)
    expect counter.count((series + 1) % 3, bit, chosen) == 0
  }
}

test "no counter overflows when every bit is set" {
  var counter = Counter.new()
  full = [[u32.max_value(); row_words]; 3]
  counter.add(max_groups, (_, _) => full, proof_only(List.filled(16 * max_groups, full)))
  for bit in 0..32 {
    expect counter.count(bit % 3, bit, 0xffff) == max_groups * 16 * row_words
  }
}
