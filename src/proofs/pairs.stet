part of pairs

spec fn rows_at(firsts: [u8], seconds: [u8], counted: [u8], row: Int) -> Rows {
  opaque

  claim every series in 0..3 {
    every k in 0..row_words {
      result[series][k] == counted_word(series, firsts, seconds, counted, 16 * row + k)
    }
  }

  var rows = [[u32(0); row_words]; 3]
  for k in 0..row_words {
    invariant every series in 0..3 {
      every j in 0..k {
        rows[series][j] == counted_word(series, firsts, seconds, counted, 16 * row + j)
      }
    }

    rows[0][k] = counted_word(0, firsts, seconds, counted, 16 * row + k)
    rows[1][k] = counted_word(1, firsts, seconds, counted, 16 * row + k)
    rows[2][k] = counted_word(2, firsts, seconds, counted, 16 * row + k)
  }

  rows
}

spec fn first_rows(firsts: [u8], seconds: [u8], counted: [u8], count: Int) -> [Rows] {
  claim result.size == max(count, 0)
    and every row in 0..count { result[row] == rows_at(firsts, seconds, counted, row) }

  if count <= 0 {
    []
  } else {
    first_rows(firsts, seconds, counted, count - 1) + [rows_at(firsts, seconds, counted, count - 1)]
  }
}

proof fn row_adds_its_words(probe: Probe, firsts: [u8], seconds: [u8], counted: [u8], row: Int) {
  require row >= 0

  spec rows = rows_at(firsts, seconds, counted, row)
  claim probe.ones_in(rows)
    == count_in(16 * row, 16 * row + 16, word => adds_one(probe, firsts, seconds, counted, word))

  prove every k in 0..16 {
    probe.finds(rows, k) == adds_one(probe, firsts, seconds, counted, 16 * row + k)
  }

  prove every end in 0..17 {
    count_in(0, end, k => probe.finds(rows, k))
      == count_in(16 * row, 16 * row + end, word => adds_one(probe, firsts, seconds, counted, word))
  }
}

proof fn rows_add_their_words(
  probe: Probe,
  firsts: [u8],
  seconds: [u8],
  counted: [u8],
  count: Int,
) {
  require count >= 0
  claim probe.ones_in_all(first_rows(firsts, seconds, counted, count))
    == count_in(0, 16 * count, word => adds_one(probe, firsts, seconds, counted, word))

  if count > 0 {
    rows_add_their_words(probe, firsts, seconds, counted, count - 1)
    row_adds_its_words(probe, firsts, seconds, counted, count - 1)
  }
}
