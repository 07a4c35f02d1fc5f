// Makes pieces of a stream on all cores, and uses them in order, with a few buffers that go round.
//
// A list that one core makes and another frees takes a while to be reused, so a new list for each
// piece would need several megabytes more.
import cores

locked port Spares = Pool { lend, take_back }

type Pool { lists: List<List<u8>> = [] }

fn Pool.lend(edit self) -> List<u8> { @lists.pop() else [] }
fn Pool.take_back(edit self, take list: List<u8>) { @lists.push(list) }

// `make` is given each offset in turn, with a buffer that still has some earlier piece in it. `add`
// gets what it returned, and what it left in the buffer.
pub fn fold<S: Owned, R: Copy + Owned, E: Copy>(
  offsets: [Size],
  take initial: S,
  make: concurrent fn(Size, edit List<u8>) -> R fails E,
  add: concurrent fn(edit S, R, [u8]) fails E,
) -> S {
  with Spares = Pool {} {
    cores.fold(
      offsets,
      :in_order,
      initial,
      offset => {
        var buffer = Spares.lend()
        made = make(offset, edit buffer)
        (made, buffer)
      },
      (edit total, take piece) => {
        (made, buffer) = take piece
        add(edit total, made, buffer)
        Spares.take_back(buffer)
      },
    )
  }
}

// Returns `start`, and each step after it that's before `end`.
pub fn offsets(start: Size, end: Size, step: Size) -> List<Size> {
  List.filled_by((end - start).ceil_div(step), i => start + i * step)
}

pub fn resize(edit buffer: List<u8>, size: Size) {
  buffer.truncate(size)
  buffer.grow_to(size, 0)
}
