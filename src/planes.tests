import random

fn packed(words: Words, size: WordCount, planes: PlaneCount) -> List<u8> {
  var out = List<u8>(), room = [u8(9); plane_room]
  for position in 0..planes {
    var plane = bitplanes.empty()
    for i in 0..size {
      plane[i / 8] |= u8((words[i] >> (63 - position)) & 1) << (i % 8)
    }

    written = put_plane(plane, size.ceil_div(8), edit room)
    out.extend(room[..written])
  }

  out
}

test "each form, worked by hand" {
  var words = [u64(0); block_cells]
  words[1] = 0b010 << 61
  words[9] = 0b011 << 61
  words[130] = 0b001 << 61
  second: List<u8> = [1, 0b1, 0, 0, 0, 0, 0, 0, 0, 0b11, 0b10, 0b10]
  third: List<u8> = [1, 0b101, 0, 0, 0, 0, 0, 0, 0, 0b10, 0b10, 0b1, 0b100]
  expect packed(words, block_cells, 3) == [0] + second + third

  words[130] = 0
  expect packed(words, 10, 3) == [0, 2, 0b10, 0b10, 2, 0, 0b10]
}

test "planes read back, however sparse" (
  seed: u32,
  size: WordCount,
  planes: PlaneCount,
  rarity: u8,
) {
  var rng = random.new(seed), words = [u64(0); block_cells]
  for i in 0..size {
    if rng.below(Int(rarity) + 1) == 0 { words[i] = rng.next() }
  }

  bytes = packed(words, size, planes)
  expect bytes.size <= planes * (1 + size.ceil_div(8))

  var input = cursor.new(bytes), found = [u64(9); block_cells]
  read_planes(edit input, size, planes, edit found)
  expect input.is_at_end()
  top = if planes == 0 { u64(0) } else { u64.max_value() <<% (64 - planes) }
  for edit word in words { word &= top }
  expect found == words
}

test "an unknown form is refused" {
  var input = cursor.new([3]), words = [u64(0); block_cells]
  expect read_planes(edit input, 1, 1, edit words) fails Damaged {}
}
