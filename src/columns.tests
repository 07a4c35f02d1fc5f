import random

fn check_against_plain_count(words: [u64]) {
  var counts = [7; 64]
  add_columns(words, edit counts)
  for position in 0..64 {
    expect counts[position] == 7 + words.count(word => (word >> (63 - position)) & 1 == 1)
  }
}

test "agrees with counting a bit at a time" (seed: u32, groups: u8, mask: u64) {
  var rng = random.new(seed)
  size = Int(groups) % 9 * group_words
  check_against_plain_count(List.filled_by(size, _ => rng.next() | mask))
}

test "no counter overflows when every bit is set" {
  check_against_plain_count(List.filled(each(max_words - group_words, max_words), u64.max_value()))
}
