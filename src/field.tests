// Makes a file in which the cells count up from 0, and every other byte is 0xee.
fn counting_file(field: Field) -> List<u8> {
  var file = List.filled(field.start, u8(0xee))
  for slab in 0..field.slabs {
    for i in 0..field.slab_cells {
      number = F64(slab * field.slab_cells + i)
      match field.precision {
        :float32 => file.put_be32(F32(number).bits())
        :float64 => file.put_be64(number.bits())
      }
    }

    file.grow_by(field.slab_stride - field.slab_bytes(), 0xee)
  }

  file
}

fn spaced_field(precision: Precision, slab_cells: Size, slabs: Size) -> Field {
  Field { precision, start: 12, slab_cells, slabs, slab_stride: slab_cells * precision.bytes + 4 }
}

test "any range of cells can be loaded, across slabs" {
  field = spaced_field(each(Precision.all), 3, 4)
  file = counting_file(field)
  for first in 0..12 {
    for count in 0..=12 - first {
      var bytes = List.filled(count * field.precision.bytes, u8(0))
      field.read(Input.of(copy file), first, edit bytes)
      expect List.filled_by(count, i => field.precision.load(bytes, i))
        == List.filled_by(count, i => field.precision.cell(F64(first + i)))
    }
  }
}

test "editing the parts of a file reaches every cell once, wherever it's cut" {
  (slab_cells, slabs) = each((5, 0), (1, 1), (300, 2), (3, 20), (1, 70))
  var field = spaced_field(each(Precision.all), slab_cells, slabs)
  if each(true, false) { field.slab_stride = field.slab_bytes() }
  input = Input.of(counting_file(field))

  // Each cell's bytes are reversed, which goes wrong if it's done twice or to part of one.
  var expected = copy input.held
  for cell in 0..field.cells() {
    expected[field.offset(cell)..][..field.precision.bytes].reverse()
  }

  for size in [1, 3, 7, 50, 10_000] {
    var file = copy input.held
    for at in 0..file.size by size {
      field.edit_part(input, at, edit file[at..min(at + size, file.size)], (edit cells) => {
        for i in 0..cells.size / field.precision.bytes {
          cells.chunk(i, field.precision.bytes).reverse()
        }
      })
    }

    expect file == expected
  }
}
