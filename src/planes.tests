import random

fn packed(plane: Plane, size: Size) -> List<u8> {
  var room = [u8(9); plane_room]
  written = put_plane(plane, size, edit room)
  copy room[..written]
}

fn plane_of(cells: [Int]) -> Plane {
  var plane = bitplanes.empty()
  for cell in cells { plane[cell / 8] |= u8(1) << (cell % 8) }
  plane
}

test "each form, worked by hand" {
  expect packed(plane_of([]), each(2, plane_bytes)) == [0]
  expect packed(plane_of([1, 9]), plane_bytes) == [1, 0b1, 0, 0, 0, 0, 0, 0, 0, 0b11, 0b10, 0b10]
  expect packed(plane_of([9, 130]), plane_bytes)
    == [1, 0b101, 0, 0, 0, 0, 0, 0, 0, 0b10, 0b10, 0b1, 0b100]
  expect packed(plane_of([1, 9]), 2) == [2, 0b10, 0b10]
  expect packed(plane_of([9]), 2) == [2, 0, 0b10]
}

type UsedBytes = Int where 0 <= it <= plane_bytes

test "a plane reads back, however sparse" (
  seed: u32,
  size: UsedBytes,
  rarity: u8,
  after: List<u8>,
) {
  var rng = random.new(seed)
  plane = plane_of(List.filled_by(8 * size, i => i).filter(_ => rng.below(Int(rarity) + 1) == 0))
  bytes = packed(plane, size)
  expect bytes.size <= 1 + size

  followed = bytes + after
  var input = cursor.new(followed), found = [u8(9); plane_bytes]
  read_plane(edit input, size, edit found)
  expect input.rest == after
  expect found == plane
}

test "the longest sparse plane fits its room" {
  var plane = bitplanes.empty()
  plane[..447].fill(1)
  expect packed(plane, plane_bytes)[0] == 1 and packed(plane, plane_bytes).size == plane_bytes
}

test "an unknown form is refused, and so is a plane that's cut short" {
  var input = cursor.new([3]), plane = bitplanes.empty()
  expect read_plane(edit input, 1, edit plane) fails Damaged {}

  bytes = packed(plane_of([9, 130, 140]), each(20, plane_bytes))
  for size in 0..bytes.size {
    var short = cursor.new(bytes[..size])
    expect read_plane(edit short, 20, edit plane) fails _
  }
}
