// Writes a bit plane without its zero bytes, as a byte that gives its form, and then:
//
//   0  empty    nothing
//   1  sparse   8 bytes, with a bit for each group of 8 bytes that isn't all zeros. Each of those
//               groups follows, as a byte with a bit for each byte that isn't zero, and those bytes
//   2  dense    all of its bytes
import cursor { Cursor }
import masks
import ./bitplanes { Plane, plane_bytes }

// A packed file holds something that packing never writes.
pub data Damaged {}

const groups = plane_bytes / 8

// These are in the order of their codes.
type Form = empty | sparse | dense

fn Form.code(self) -> u8 { u8(Int(self)) }

// The room that writing a plane needs. Its last group is stored whole, zeros and all.
pub const plane_room = 1 + plane_bytes + 8

// Picks the shortest form, and returns its size. Only the first `size` bytes of the plane are in
// use.
pub simd fn put_plane(plane: Plane, size: Size, edit out: [u8]) -> Size {
  require size <= plane_bytes, out.size == plane_room

  var nonzero = [u8(0); groups]  // a bit for each byte
  var sparse_size = 8
  for at in 0..groups / 8 {
    mask = masks.bitmask_x64(k => plane[64 * at + k] != 0)
    nonzero.store_le64(8 * at, mask)
    sparse_size += mask.count_ones()
  }

  used_groups = masks.bitmask_x64(group => nonzero[group] != 0)
  sparse_size += used_groups.count_ones()
  if used_groups == 0 {
    out[0] = Form.empty.code()
    1
  } else if sparse_size >= size {
    out[0] = Form.dense.code()
    out[1..][..plane_bytes].copy_from(plane)
    1 + size
  } else {
    out[0] = Form.sparse.code()
    out.store_le64(1, used_groups)
    put_groups(plane, nonzero, used_groups, edit out[9..])
    1 + sparse_size
  }
}

inline fn put_groups(plane: Plane, nonzero: [u8; groups], used_groups: u64, edit out: [u8]) {
  var at: Size = 0, left = used_groups
  while left != 0 {
    group = masks.first_set_bit(left)
    left = masks.clear_first_set_bit(left)
    mask = nonzero[group]
    edit room = out[at..at + 9]
    room[0] = mask
    shuffle(plane[8 * group..][..8], gathering[mask], edit room[1..])
    at += 1 + mask.count_ones()
  }
}

// Says which of 8 bytes goes in each place, or has 8 for a zero. It's as long as a vector.
type Order = [u8; 16]

// For each mask, the order that moves the bytes which it has bits for to the front.
const gathering: [Order; 256] = orders((edit order, place, rank) => order[rank] = place)

// For each mask, the order that moves the front bytes to the places which it has bits for.
const scattering: [Order; 256] = orders((edit order, place, rank) => order[place] = rank)

fn orders(set: fn(edit Order, u8, u8)) -> [Order; 256] {
  var all = [[u8(8); 16]; 256]
  for mask in 0..256 {
    var rank = u8(0)
    for place in 0..8 {
      if (mask >> place) & 1 == 0 { continue }
      set(edit all[mask], u8(place), rank)
      rank += 1
    }
  }

  all
}

inline fn shuffle(from: [u8], order: Order, edit to: [u8]) {
  require from.size == 8, to.size == 8

  var bytes = [u8(0); 16], moved = [u8(0); 16]
  for k in 0..8 { bytes[k] = from[k] }
  for k in 0..16 { moved[k] = bytes[order[k] & 15] }
  for k in 0..8 { to[k] = moved[k] }
}

// A dense plane has `size` bytes.
pub fn read_plane(edit input: Cursor, size: Size, edit plane: Plane) {
  form = Form.all.get(input.u8()) else fail Damaged {}
  plane = bitplanes.empty()
  match form {
    :empty => {}
    :sparse => {
      used_groups = input.le64()
      _ = input.bytes(read_groups(input.rest, used_groups, edit plane))
    }
    :dense => plane[..size].copy_from(input.bytes(size))
  }
}

// Returns how many bytes the groups take.
simd fn read_groups(packed: [u8], used_groups: u64, edit plane: Plane) -> Size {
  var at: Size = 0, left = used_groups
  while left != 0 {
    group = masks.first_set_bit(left)
    left = masks.clear_first_set_bit(left)
    mask = packed.get(at) else fail Damaged {}
    if at + 9 <= packed.size {
      shuffle(packed[at + 1..at + 9], scattering[mask], edit plane[8 * group..][..8])
    } else {
      last = packed[at + 1..].load_le64_padded().le_bytes()
      shuffle(last, scattering[mask], edit plane[8 * group..][..8])
    }

    at += 1 + mask.count_ones()
  }

  at
}
