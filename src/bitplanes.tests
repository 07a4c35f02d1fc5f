import random

fn has(plane: Plane, cell: Size) -> Bool { (plane[cell / 8] >> (cell % 8)) & 1 == 1 }

// Has runs of ones and of zeros, of up to `longest` cells.
fn runs(edit rng: random.Rng, longest: Int) -> Plane {
  var plane = empty(), cell = 0
  while cell < block_cells {
    (end, bit) = (min(cell + 1 + rng.below(longest), block_cells), u8(rng.below(2)))
    for i in cell..end { plane[i / 8] |= bit << (i % 8) }
    cell = end
  }

  plane
}

test "changes are found and undone across any run of skipped cells" (seed: u32, scales: [u8; 2]) {
  var rng = random.new(seed), changes = [u8(9); plane_bytes], last = false
  (plane, above) = (runs(edit rng, 1 << (scales[0] % 9)), runs(edit rng, 100))
  skipped = runs(edit rng, 1 << (scales[1] % 13))
  find_changes(plane, above, skipped, edit changes)
  var undone = [u8(9); plane_bytes]
  apply_changes(changes, above, edit undone)
  for cell in 0..block_cells {
    bit = if has(skipped, cell) { last } else { has(plane, cell) != has(above, cell) }
    expect has(changes, cell) == (bit != last)
    expect has(undone, cell) == (bit != has(above, cell))
    last = bit
  }
}

test "the cells beyond a short block are marked" {
  size = each(0, 1, 7, 8, 4095, 4096)
  plane = beyond(size)
  var cells = marked(plane), found = List<Int>()
  while cells.next() is some(cell) { found.push(cell) }
  expect found == List.filled_by(block_cells - size, i => size + i)
  expect count(plane) == found.size
}
