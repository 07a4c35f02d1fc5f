// Finds a variable's cells in a file, and reads or changes their big-endian bytes.
import ./floats { Precision }
import ./input { Input }

// Cells are packed this many at a time. It's part of the packed format.
pub const block_cells = 4096

// The cells lie in slabs of equal size, which may have other variables between them.
pub data Field {
  precision: Precision,
  start: Size,  // the offset of the first slab
  slab_cells: Size,
  slabs: Size,
  slab_stride: Size,  // the bytes from the start of one slab to the start of the next
}

pub fn Field.cells(self) -> Size { @slab_cells * @slabs }
pub fn Field.slab_bytes(self) -> Size { @slab_cells * @precision.bytes }
pub fn Field.blocks(self) -> Size { @cells().ceil_div(block_cells) }

pub fn Field.block_size(self, block: Size) -> Size {
  min(block_cells, @cells() - block * block_cells)
}

pub fn Field.offset(self, cell: Size) -> Size {
  @start + cell / @slab_cells * @slab_stride + cell % @slab_cells * @precision.bytes
}

fn Field.is_contiguous(self) -> Bool { @slabs == 1 or @slab_stride == @slab_bytes() }

// Returns how many of the field's bytes come before an offset in the file.
pub fn Field.bytes_before(self, offset: Size) -> Size {
  if offset <= @start or @cells() == 0 { return 0 }
  slab = min((offset - @start) / @slab_stride, @slabs - 1)
  slab * @slab_bytes() + min(offset - @start - slab * @slab_stride, @slab_bytes())
}

// Splits `size` of the field's bytes, after its first `skipped`, into runs that lie together in the
// file. `visit` gets a run's offset in the file, and its range among those `size`.
pub inline fn Field.each_span<E>(
  self,
  skipped: Size,
  size: Size,
  visit: fn(Size, Size, Size) fails E,
) {
  require skipped + size <= @slabs * @slab_bytes()

  if size == 0 { return }
  var at = @start + skipped / @slab_bytes() * @slab_stride + skipped % @slab_bytes(), done: Size = 0
  var room = if @is_contiguous() { size } else { @slab_bytes() - skipped % @slab_bytes() }
  while done < size {
    end = min(done + room, size)
    visit(at, done, end)
    at += room + @slab_stride - @slab_bytes()
    (done, room) = (end, @slab_bytes())
  }
}

// Fills `bytes` with the field's cells, from number `first` on.
pub fn Field.read(self, input: Input, first: Size, edit bytes: [u8]) {
  @each_span(
    first * @precision.bytes,
    bytes.size,
    (at, from, to) => input.read(at, edit bytes[from..to]),
  )
}

// Slabs below this size are gathered before they're changed, to save a call for each.
const small_slab = 1024

// `part` has the input's bytes from offset `at` on. Lets `change` edit the field's cells among
// them, which it always gets whole, even if an end of the part cuts through one.
pub fn Field.edit_part(self, input: Input, at: Size, edit part: [u8], change: fn(edit [u8])) {
  (from, to, width) = (@bytes_before(at), @bytes_before(at + part.size), @precision.bytes)
  if from == to { return }
  first = min(from.round_up(width), to)
  end = max(to - to % width, first)
  for (cut_from, cut_to) in [(from, first), (end, to)] {
    if cut_from == cut_to { continue }
    var cell = [u8(0); 8]
    @read(input, cut_from / width, edit cell[..width])
    change(edit cell[..width])
    @scatter(cell[cut_from % width..][..cut_to - cut_from], cut_from, at, edit part)
  }

  if @slab_bytes() >= small_slab or @is_contiguous() {
    @each_span(first, end - first, (start, a, b) => change(edit part[start - at..][..b - a]))
  } else {
    var cells = List.filled(end - first, u8(0))
    @each_span(
      first,
      cells.size,
      (start, a, b) => cells[a..b].copy_from(part[start - at..][..b - a]),
    )
    change(edit cells)
    @scatter(cells, first, at, edit part)
  }
}

// Puts the field's bytes that follow its first `skipped` in the part of the file that starts at
// `at`.
pub fn Field.scatter(self, bytes: [u8], skipped: Size, at: Size, edit part: [u8]) {
  @each_span(
    skipped,
    bytes.size,
    (start, a, b) => part[start - at..][..b - a].copy_from(bytes[a..b]),
  )
}

// Reading a slab by itself takes about as long as it does to load this many bytes.
const slab_cost = 1024

// Holds the whole input if its slabs are so small that this is quicker than reading each one.
pub fn hold_if_scattered(edit input: Input, fields: [Field]) {
  slabs = fields.sum(field => if field.is_contiguous() { 0 } else { Int(field.slabs) })
  if slabs > input.size / slab_cost { input.hold(input.size) }
}
