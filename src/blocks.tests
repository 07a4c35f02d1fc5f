import random
import ./rounding { dropped_bits }
import ./samples { damage }

fn check_round_trip(cells: [Cell], precision: Precision, dropped: Dropped) {
  var found = List.filled(cells.size, u64(9))
  unpack(pack(cells, precision, dropped), precision, dropped, edit found)
  expect found == cells
}

test "a block, worked by hand" {
  // 2 is 0 10000000 0, and 3 is 0 10000000 1. Their Gray codes are 0110000000 and 0110000001.
  cells = [2.0, 3.0, 1e20, 1e20, 3.0].map(number => Precision.float32.cell(number))
  high_planes: List<u8> = [0, 2, 0b1, 2, 0b1, 0, 0, 0, 0, 0, 0]
  expect pack(cells, :float32, dropped_bits(:float32, 1))
    == high_planes + [2, 0b10] + [2, 0b10100] + [2, 0x60, 0xad, 0x78, 0xec]
}

test "any cells read back, at any width" (
  precision: Precision,
  width: u8,
  items: List<(u64, Bool, Bool)>,
) {
  dropped = dropped_bits(precision, Int(width) % (precision.fraction_bits + 1))
  var cells = List<Cell>()
  for (bits, is_rounded, is_doubled) in items.first_items(block_cells / 2) {
    zeros = if is_rounded { dropped } else { 64 - precision.bits() }
    cells.grow_by(if is_doubled { 2 } else { 1 }, bits.reverse_bits() >> zeros << zeros)
  }

  if cells.size > 0 { check_round_trip(cells, precision, dropped) }
}

test "full blocks read back, with and without exceptions" {
  precision = each(Precision.all)
  dropped =
    dropped_bits(precision, each(0, 6, 7, precision.fraction_bits - 1, precision.fraction_bits))
  gaps = each(0.0, 0.3, 1.0)
  var rng = random.new(1)
  cells = List.filled_by(block_cells - each(0, 1), _ => if rng.chance(gaps) {
    precision.cell(-999.9)
  } else {
    rng.next() >> dropped << dropped
  })

  check_round_trip(cells, precision, dropped)
}

test "a block costs no more than its kept bits, and a byte for each plane" (
  seed: u32,
  dropped: Dropped,
) {
  var rng = random.new(seed)
  cells = List.filled_by(512, _ => rng.next() >> dropped << dropped)
  expect pack(cells, :float64, dropped).size <= (64 - dropped) * (64 + 1) + 1
}

test "a block that's all missing takes a few bytes" {
  cells = List.filled(block_cells, Precision.float32.cell(1e20))
  expect pack(cells, :float32, dropped_bits(:float32, 7)).size == 33
}

test "a damaged block doesn't cause a panic" (position: u16, new_byte: u8?) {
  var cells =
    List.filled_by(300, i => Precision.float32.cell(if i % 70 < 9 { 1e20 } else { F64(i / 8) }))
  dropped = dropped_bits(:float32, 5)
  packed = damage(pack(cells, :float32, dropped), position, new_byte)
  unpack(packed, :float32, dropped, edit cells) catch _ {}
}
