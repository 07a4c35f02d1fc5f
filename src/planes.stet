// Writes a bit plane without its zero bytes, as a byte that gives its form, and then:
//
//   0  empty    nothing
//   1  sparse   8 bytes, with a bit for each group of 8 bytes that isn't all zeros. Each of those
//               groups follows, as a byte with a bit for each byte that isn't zero, and those bytes
//   2  dense    all of its bytes
import cursor { Cursor }
import masks
import ./bitplanes { Plane, plane_bytes }
import ./marks { count_in, word_of }

part proofs/planes

// A packed file holds something that packing never writes.
pub data Damaged {}

const groups = plane_bytes / 8

// These are in the order of their codes.
type Form = empty | sparse | dense

fn Form.code(self) -> u8 { u8(Int(self)) }

// The format. Only the first `size` bytes of the plane are in use.
pub spec fn packed_plane(plane: Plane, size: Int) -> [u8] {
  opaque

  require 0 <= size <= plane_bytes
  claim 1 <= result.size <= 1 + size

  sparse = groups_from(plane, 0)
  if sparse.size == 0 { return [0] }
  if 8 + sparse.size >= size { return [2] + plane[..size] }
  [1] + used_groups_of(plane).le_bytes() + sparse
}

spec fn used_groups_of(plane: Plane) -> u64 { word_of(groups, group => mask_of(plane, group) != 0) }

spec fn groups_from(plane: Plane, group: Int) -> [u8] {
  decreases groups - group

  if not 0 <= group < groups { return [] }
  mask = mask_of(plane, group)
  if mask == 0 { return groups_from(plane, group + 1) }
  [mask] + nonzero_bytes(plane, group) + groups_from(plane, group + 1)
}

spec fn mask_of(plane: Plane, group: Int) -> u8 {
  opaque

  claim every k in 0..8 { has_bit(result, k) == is_nonzero(plane, 8 * group + k) }

  u8.wrap(word_of(8, k => is_nonzero(plane, 8 * group + k)))
}

spec fn is_nonzero(plane: Plane, at: Int) -> Bool { 0 <= at < plane_bytes and plane[at] != 0 }

spec fn nonzero_bytes(plane: Plane, group: Int) -> [u8] {
  opaque

  require 0 <= group < groups

  plane[8 * group..8 * group + 8].filter(byte => byte != 0)
}

// The room that writing a plane needs. Its last group is stored whole, zeros and all.
pub const plane_room = 1 + plane_bytes + 8

// Picks the shortest form, and returns its size.
pub simd fn put_plane(plane: Plane, size: Size, edit out: [u8]) -> Size {
  require size <= plane_bytes, out.size == plane_room
  claim result <= out.size and out[..result] == packed_plane(plane, size)

  var nonzero = [u8(0); groups]  // a bit for each byte
  var sparse_size = 8
  for at in 0..groups / 8 {
    invariant every i in 0..64 * at { marks.is_marked(nonzero, i) == is_nonzero(plane, i) }
    invariant sparse_size == 8 + count_in(0, 64 * at, i => is_nonzero(plane, i))

    mask = masks.bitmask_x64(k => plane[64 * at + k] != 0)
    proof marks.ones_are_counted(mask, 64 * at, i => is_nonzero(plane, i))
    marks.store_64(edit nonzero, at, mask)
    sparse_size += mask.count_ones()
  }

  proof are_masks(plane, nonzero)
  used_groups = masks.bitmask_x64(group => nonzero[group] != 0)
  proof marks.same_bits_are_equal(used_groups, used_groups_of(plane))
  proof size_of_groups(plane)
  sparse_size += used_groups.count_ones()
  if used_groups == 0 {
    out[0] = Form.empty.code()
    1
  } else if sparse_size >= size {
    out[0] = Form.dense.code()
    out[1..][..plane_bytes].copy_from(plane)
    1 + size
  } else {
    out[0] = Form.sparse.code()
    out.store_le64(1, used_groups)
    put_groups(plane, nonzero, used_groups, edit out[9..])
    1 + sparse_size
  }
}

inline fn put_groups(plane: Plane, nonzero: [u8; groups], used_groups: u64, edit out: [u8]) {
  proved require used_groups == used_groups_of(plane)
  proved require every group in 0..groups { nonzero[group] == mask_of(plane, group) }
  claim groups_from(plane, 0).is_prefix_of(out)

  var at: Size = 0, left = used_groups
  spec var next = 0
  while left != 0 {
    // The groups before `next` have been written, and `left` has the others.
    invariant are_left(left, plane, next)
    invariant at <= out.size and out[..at] + groups_from(plane, next) == groups_from(plane, 0)

    group = masks.first_set_bit(left)
    proof takes_group(plane, left, next)
    left = masks.clear_first_set_bit(left)
    mask = nonzero[group]
    spec before = out[..at]
    put_group(plane[8 * group..][..8], mask, edit out[at..at + 9])
    at += 1 + mask.count_ones()
    prove out[..at] == before + [mask] + nonzero_bytes(plane, group)
    spec next = group + 1
  }

  proof skips_groups(plane, next, groups)
}

spec fn is_mask_of(mask: u8, bytes: [u8]) -> Bool {
  bytes.size == 8 and every k in 0..8 { has_bit(mask, k) == (bytes[k] != 0) }
}

inline fn put_group(bytes: [u8], mask: u8, edit room: [u8]) {
  require bytes.size == 8, room.size == 9
  proved require is_mask_of(mask, bytes)
  claim room[..1 + mask.count_ones()] == [mask] + bytes.filter(byte => byte != 0)

  room[0] = mask
  shuffle(bytes, gathering[mask], edit room[1..])
  proof gathers(bytes, mask, room[1..])
}

// Says which of 8 bytes goes in each place, or has 8 for a zero. It's as long as a vector.
type Order = [u8; 16]

// For each mask, the order that moves the bytes which it has bits for to the front.
const gathering: [Order; 256] = orders((edit order, place, rank) => order[rank] = place)

// For each mask, the order that moves the front bytes to the places which it has bits for.
const scattering: [Order; 256] = orders((edit order, place, rank) => order[place] = rank)

fn orders(set: fn(edit Order, u8, u8)) -> [Order; 256] {
  var all = [[u8(8); 16]; 256]
  for mask in 0..256 {
    var rank = u8(0)
    for place in 0..8 {
      if (mask >> place) & 1 == 0 { continue }
      set(edit all[mask], u8(place), rank)
      rank += 1
    }
  }

  all
}

inline fn shuffle(from: [u8], order: Order, edit to: [u8]) {
  require from.size == 8, to.size == 8
  claim is_shuffled(to, from, order)

  var bytes = [u8(0); 16], moved = [u8(0); 16]
  for k in 0..8 { bytes[k] = from[k] }
  for k in 0..16 { moved[k] = bytes[order[k] & 15] }
  for k in 0..8 { to[k] = moved[k] }
}

spec fn is_shuffled(to: [u8], from: [u8], order: Order) -> Bool {
  to.size == 8
    and from.size == 8
    and every k in 0..8 { order[k] > 8 or to[k] == (from.get(order[k]) else 0) }
}

// Whether the bytes start with this plane, which has nothing after its first `size` bytes.
pub spec fn starts_with_plane(bytes: [u8], plane: Plane, size: Int) -> Bool {
  opaque
  0 <= size <= plane_bytes
    and packed_plane(plane, size).is_prefix_of(bytes)
    and every i in size..plane_bytes { plane[i] == 0 }
}

// A dense plane has `size` bytes.
pub fn read_plane(edit input: Cursor, size: Size, edit plane: Plane) {
  claim every written: Plane {
    if starts_with_plane(old input.rest, written, size) {
      succeeds and plane == written and packed_plane(written, size) + input.rest == old input.rest
    }
  }

  form = Form.all.get(input.u8()) else fail Damaged {}
  plane = bitplanes.empty()
  match form {
    :empty => {}
    :sparse => {
      used_groups = input.le64()
      _ = input.bytes(read_groups(input.rest, used_groups, edit plane))
    }
    :dense => plane[..size].copy_from(input.bytes(size))
  }
}

spec fn starts_with_groups(packed: [u8], used_groups: u64, plane: Plane) -> Bool {
  opaque
  used_groups == used_groups_of(plane) and groups_from(plane, 0).is_prefix_of(packed)
}

// Returns how many bytes the groups take.
simd fn read_groups(packed: [u8], used_groups: u64, edit plane: Plane) -> Size {
  proved require every byte in plane { byte == 0 }
  claim every written: Plane {
    if starts_with_groups(packed, used_groups, written) {
      succeeds and plane == written and result == groups_from(written, 0).size
    }
  }

  var at: Size = 0, left = used_groups
  spec var next = 0
  while left != 0 {
    invariant every written: Plane {
      if starts_with_groups(packed, used_groups, written) {
        has_read(packed, at, left, next, plane, written)
      }
    }

    group = masks.first_set_bit(left)
    spec (old_left, before) = (left, plane)
    left = masks.clear_first_set_bit(left)
    mask = packed.get(at) else fail Damaged {}
    read_group(packed[at + 1..], mask, edit plane[8 * group..][..8])
    prove every written: Plane {
      if starts_with_groups(packed, used_groups, written) {
        has_read(packed, at + 1 + mask.count_ones(), left, group + 1, plane, written)
      }
    } by {
      reads_group(packed, at, old_left, next, before, plane, written)
    }

    at += 1 + mask.count_ones()
    spec next = group + 1
  }

  prove every written: Plane {
    if starts_with_groups(packed, used_groups, written) {
      plane == written and groups_from(written, next).size == 0
    }
  } by {
    skips_groups(written, next, groups)
  }

  at
}

inline fn read_group(packed: [u8], mask: u8, edit bytes: [u8]) {
  require bytes.size == 8
  claim is_scattered(bytes, packed, mask)

  proof orders_are_right(mask)
  if packed.size >= 8 {
    shuffle(packed[..8], scattering[mask], edit bytes)
  } else {
    shuffle(packed.load_le64_padded().le_bytes(), scattering[mask], edit bytes)
  }
}

// A plane reads back, whatever follows it.
pub fn plane_reads_back(plane: Plane, size: Size, after: [u8]) -> Bool {
  require size <= plane_bytes, plane[size..].all(byte => byte == 0)
  claim succeeds and result

  var room = [u8(0); plane_room], found = bitplanes.empty()
  written = put_plane(plane, size, edit room)
  bytes = room[..written] + after
  prove starts_with_plane(bytes, plane, size)
  var input = cursor.new(bytes)
  read_plane(edit input, size, edit found)
  found == plane and input.rest == after
}
