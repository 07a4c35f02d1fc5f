import leb128
import random
import ./rounding { dropped_bits }
import ./samples { bytes_of, damage }

fn packed(cells: [Cell], precision: Precision, dropped: Dropped) -> List<u8> {
  var out = List.filled(block_room, u8(9))
  out.truncate(pack(bytes_of(cells, precision), precision, dropped, edit out))
  out
}

// The plain version, which follows the format a cell and a bit at a time.
fn plain_packed(cells: [Cell], precision: Precision, dropped: Dropped) -> List<u8> {
  kept_bits = u64.max_value() <<% dropped
  var words = List<u64>(), code = u64(0), runs = List<(Cell, u64)>()
  for cell in cells {
    var next = (cell ^ (cell >> 1)) & kept_bits
    if cell & ~kept_bits != 0 {
      next = code | u64(1) << (dropped - 1)
      if runs.last()?.0 != cell { runs.push((cell, 0)) }
      runs[runs.size - 1].1 += 1
    }

    words.push(code ^ next)
    code = next
  }

  var out = List<u8>()
  for position in 0..min(65 - dropped, 64) {
    var plane = bitplanes.empty()
    for i, word in words { plane[i / 8] |= u8((word >> (63 - position)) & 1) << (i % 8) }
    out.extend(plain_plane(plane[..cells.size.ceil_div(8)]))
  }

  for (value, count) in runs {
    leb128.put(edit out, count)
    out.extend(bytes_of([value], precision))
  }

  out
}

fn plain_plane(plane: [u8]) -> List<u8> {
  var used_groups = u64(0), groups = List<u8>()
  for number, group in plane.chunks(8).list() {
    var nonzero = u8(0)
    for k, byte in group { nonzero |= u8(byte != 0) << k }
    if nonzero == 0 { continue }
    used_groups |= u64(1) << number
    groups += concat([[nonzero], group.filter(byte => byte != 0)])
  }

  if groups.is_empty() { return [0] }
  if 8 + groups.size >= plane.size { return concat([[2], plane]) }
  concat([[1], used_groups.le_bytes(), groups])
}

fn check_round_trip(cells: [Cell], precision: Precision, dropped: Dropped) {
  expect packed(cells, precision, dropped) == plain_packed(cells, precision, dropped)
  var found = List.filled(block_cells * precision.bytes, u8(9))
  unpack(packed(cells, precision, dropped), cells.size, precision, dropped, edit found)
  expect List.filled_by(cells.size, i => precision.load(found, i)) == cells
}

test "a block, worked by hand" {
  // 2 is 0 10000000 0, and 3 is 0 10000000 1. Their Gray codes are 0110000000 and 0110000001.
  cells = [2.0, 3.0, 1e20, 1e20, 3.0].map(number => Precision.float32.cell(number))
  high_planes: List<u8> = [0, 2, 0b1, 2, 0b1, 0, 0, 0, 0, 0, 0]
  expect packed(cells, :float32, dropped_bits(:float32, 1))
    == high_planes + [2, 0b10] + [2, 0b10100] + [2, 0x60, 0xad, 0x78, 0xec]
}

test "any cells read back, at any width" (
  precision: Precision,
  width: u8,
  items: List<(u64, Bool, Bool)>,
) {
  dropped = dropped_bits(precision, Int(width) % (precision.fraction_bits + 1))
  var cells = List<Cell>()
  for (bits, is_rounded, is_doubled) in items.first_items(block_cells / 2) {
    zeros = if is_rounded { dropped } else { 64 - precision.bits() }
    cells.grow_by(if is_doubled { 2 } else { 1 }, bits.reverse_bits() >> zeros << zeros)
  }

  if cells.size > 0 { check_round_trip(cells, precision, dropped) }
}

test "full blocks read back, with and without exceptions" {
  precision = each(Precision.all)
  dropped =
    dropped_bits(precision, each(0, 6, 7, precision.fraction_bits - 1, precision.fraction_bits))
  gaps = each(0.0, 0.3, 1.0)
  var rng = random.new(1)
  cells = List.filled_by(block_cells - each(0, 1), _ => if rng.chance(gaps) {
    precision.cell(-999.9)
  } else {
    rng.next() >> dropped << dropped
  })

  check_round_trip(cells, precision, dropped)
}

// The cells drift by steps of any size, and their exceptions come in runs of any length.
test "smooth fields with gaps read back" (precision: Precision, width: u8, seed: u32) {
  dropped = dropped_bits(precision, Int(width) % (precision.fraction_bits + 1))
  var rng = random.new(seed), cells = List<Cell>(), level = rng.next()
  (size, shift, longest) = (1 + rng.below(block_cells), rng.below(64), 1 << rng.below(10))
  fills = [1e20, -999.9, F64.nan()][..1 + rng.below(3)].map(number => precision.cell(number))
  while cells.size < size {
    cells.grow_by(rng.below(longest), fills[rng.below(fills.size)])
    for _ in 0..=rng.below(longest) {
      level +%= rng.next() >> shift
      cells.push(level >> dropped << dropped)
    }
  }

  check_round_trip(cells[..size], precision, dropped)
}

test "a block of nothing but different exceptions fits its room" {
  check_round_trip(List.filled_by(block_cells, i => u64(2 * i + 1)), :float64, 1)
}

test "a block costs no more than its kept bits, and a byte for each plane" (
  seed: u32,
  dropped: Dropped,
) {
  var rng = random.new(seed)
  cells = List.filled_by(512, _ => rng.next() >> dropped << dropped)
  expect packed(cells, :float64, dropped).size <= (64 - dropped) * (64 + 1) + 1
}

test "a block that's all missing takes a few bytes" {
  cells = List.filled(block_cells, Precision.float32.cell(1e20))
  expect packed(cells, :float32, dropped_bits(:float32, 7)).size == 33
}

test "a damaged block doesn't cause a panic" (position: u16, new_byte: u8?) {
  cells =
    List.filled_by(300, i => Precision.float32.cell(if i % 70 < 9 { 1e20 } else { F64(i / 8) }))
  dropped = dropped_bits(:float32, 5)
  damaged = damage(packed(cells, :float32, dropped), position, new_byte)
  var found = [u8(0); 4 * block_cells]
  unpack(damaged, cells.size, :float32, dropped, edit found) catch _ {}
}
