import random
import ./field { Field }
import ./samples { bytes_of }

fn tally_of(
  cells: [Cell],
  precision: Precision,
  missing: Missing,
  axis: Axis,
  chunk_bytes: Size = chunks.usual_bytes,
) -> Tally {
  file = bytes_of(cells, precision)
  field = Field { precision, start: 0, slab_cells: cells.size, slabs: 1, slab_stride: file.size }
  tally(Input.of(file), [Subject { field, missing, axis }], chunk_bytes)[0]
}

// Looks at one pair and one bit at a time.
fn plain_tally(cells: [Cell], missing: Missing, axis: Axis) -> Tally {
  var total = Tally { cells: cells.size, missing_cells: cells.count(cell => missing.has(cell)) }
  for i, cell in cells {
    if i / axis.stride % axis.length == axis.length - 1 { continue }
    neighbor = cells[i + axis.stride]
    if missing.has(cell) or missing.has(neighbor) { continue }
    total.pairs += 1
    for position in 0..64 {
      (a, b) = (Int((cell >> (63 - position)) & 1), Int((neighbor >> (63 - position)) & 1))
      total.first[position] += a
      total.second[position] += b
      total.both[position] += a * b
    }
  }

  total
}

fn marked(precision: Precision) -> Missing {
  var missing = Missing.new(precision)
  missing.add_marker(precision.cell(-999.0))
  missing
}

fn random_cells(count: Size, precision: Precision, seed: Int) -> List<Cell> {
  var rng = random.new(seed)
  unused = 64 - precision.bits()
  List.filled_by(count, _ => if rng.chance(0.1) {
    precision.cell(-999.0)
  } else {
    rng.next() >> unused << unused
  })
}

fn check_against_plain_tally(
  precision: Precision,
  lines: Size,
  axis: Axis,
  seed: Int,
  chunk_bytes: Size,
) {
  cells = random_cells(lines * axis.length * axis.stride, precision, seed)
  expect tally_of(cells, precision, marked(precision), axis, chunk_bytes)
    == plain_tally(cells, marked(precision), axis)
}

test "a small grid, worked by hand" {
  // Only the signs differ. The pairs are (-, -), (-, +) and (+, -), and none wraps to the next row.
  cells = [-1.0, -1.0, 1.0, -999.0, 1.0, -1.0].map(number => Precision.float32.cell(number))
  total = tally_of(cells, :float32, marked(:float32), Axis { stride: 1, length: 3 })
  expect (total.missing_cells, total.pairs) == (1, 3)
  expect (total.first[0], total.second[0], total.both[0]) == (2, 2, 1)
}

type Short = Int where 1 <= it <= 7

test "agrees with a plain tally" (
  precision: Precision,
  lines: Short,
  stride: Short,
  length: Short,
  seed: Int,
  chunk_cells: u8,
) {
  chunk_bytes = (Int(chunk_cells) + 2) * precision.bytes
  check_against_plain_tally(precision, lines - 1, Axis { stride, length }, seed, chunk_bytes)
}

test "agrees with a plain tally across chunks" {
  (lines, stride, length) =
    each((1, 1, 2049), (3, 1, 2048), (2, 100, 30), (1, 2047, 3), (1, 2048, 2), (2, 2100, 2))
  precision = each(Precision.all)
  check_against_plain_tally(precision, lines, Axis { stride, length }, 1, 2048 * precision.bytes)
}

test "agrees with a plain tally across jobs" {
  check_against_plain_tally(
    :float32,
    70,
    Axis { stride: 1, length: 1000 },
    2,
    each(8192, chunks.usual_bytes),
  )
}

test "a sample has all of a small variable, and a small part of a large one" {
  (cells, expected) = each((0, 0), (1, 1), (63 * 2, 63 * 2), (64 * 2, 32 * 2), (6400 * 2, 100 * 2))
  field = Field {
    precision: :float32,
    start: 0,
    slab_cells: cells,
    slabs: 1,
    slab_stride: 4 * cells,
  }

  subject = Subject { field, missing: marked(:float32), axis: Axis { stride: 1, length: 1 } }
  all_nans = Input.of(List.filled(4 * cells, u8(0xff)))
  expect sample(all_nans, [subject], chunk_bytes: 8)[0].missing_cells == expected
}

test "what a missing cell holds makes no difference" (precision: Precision, seed: Int) {
  cells = random_cells(300, precision, seed)
  others =
    cells.map(cell => if marked(precision).has(cell) { precision.cell(F64.nan()) } else { cell })
  axis = Axis { stride: 3, length: 10 }
  expect tally_of(cells, precision, marked(precision), axis)
    == tally_of(others, precision, marked(precision), axis)
}
