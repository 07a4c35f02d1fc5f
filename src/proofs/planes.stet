part of planes

// How many of a mask's bits are set below a place.
fn rank_in(mask: u8, place: Int) -> Int {
  require 0 <= place <= 8

  (u16(mask) & ((u16(1) << place) - 1)).count_ones()
}

fn is_right_order(mask: u8, k: Int) -> Bool {
  require 0 <= k < 8

  from = Int(gathering[mask][k])
  scattering[mask][k] == (if (mask >> k) & 1 == 1 { rank_in(mask, k) } else { 8 })
    and (k >= mask.count_ones()
      or from < 8 and (mask >> from) & 1 == 1 and rank_in(mask, from) == k)
}

fn check_orders() -> Bool {
  claim if result {
    every mask: u8 {
      every k in 0..8 { is_right_order(mask, k) }
    }
  }

  for i in 0..256 * 8 {
    invariant every mask: u8 {
      every k in 0..8 { 8 * Int(mask) + k >= i or is_right_order(mask, k) }
    }

    if not is_right_order(u8(i / 8), i % 8) { return false }
  }

  true
}

// The build works this out.
const has_right_orders: Bool = check_orders()

proof fn orders_are_right(mask: u8) {
  claim every k in 0..8 { is_right_order(mask, k) }

  prove has_right_orders
}

proof fn ranks_step(mask: u8) {
  claim rank_in(mask, 0) == 0 and rank_in(mask, 8) == mask.count_ones() by bits
  claim every k in 0..8 {
    rank_in(mask, k + 1) == rank_in(mask, k) + Int(has_bit(mask, k))
  } by bits
}

// Each byte that isn't zero is at its rank among those.
proof fn filter_has_ranks(bytes: [u8], mask: u8, count: Int) {
  require is_mask_of(mask, bytes), 0 <= count <= 8

  spec kept = bytes[..count].filter(byte => byte != 0)
  claim kept.size == rank_in(mask, count)
  claim every k in 0..count {
    bytes[k] == 0 or rank_in(mask, k) < kept.size and kept[rank_in(mask, k)] == bytes[k]
  }

  if count > 0 { filter_has_ranks(bytes, mask, count - 1) }
}

proof fn gathers(bytes: [u8], mask: u8, moved: [u8]) {
  require is_mask_of(mask, bytes), is_shuffled(moved, bytes, gathering[mask])
  claim mask.count_ones() <= 8 and moved[..mask.count_ones()] == bytes.filter(byte => byte != 0)

  filter_has_ranks(bytes, mask, 8)
  orders_are_right(mask)
  prove every k in 0..mask.count_ones() { moved[k] == bytes.filter(byte => byte != 0)[k] }
}

spec fn is_scattered(bytes: [u8], packed: [u8], mask: u8) -> Bool {
  bytes.size == 8 and every k in 0..8 {
    bytes[k] == if has_bit(mask, k) { packed.get(rank_in(mask, k)) else 0 } else { 0 }
  }
}

proof fn are_masks(plane: Plane, nonzero: [u8; groups]) {
  require every i in 0..plane_bytes { marks.is_marked(nonzero, i) == is_nonzero(plane, i) }
  claim every group in 0..groups { nonzero[group] == mask_of(plane, group) } by {
    marks.same_bytes_are_equal(nonzero[group], mask_of(plane, group))
  }
}

proof fn size_of_group(plane: Plane, group: Int) {
  require 0 <= group < groups

  spec size = nonzero_bytes(plane, group).size
  claim size == mask_of(plane, group).count_ones()
  claim size == count_in(8 * group, 8 * group + 8, i => is_nonzero(plane, i))

  filter_has_ranks(plane[8 * group..8 * group + 8], mask_of(plane, group), 8)
  ranks_step(mask_of(plane, group))
  prove every k in 0..9 {
    rank_in(mask_of(plane, group), k)
      == count_in(8 * group, 8 * group + k, i => is_nonzero(plane, i))
  }
}

proof fn size_of_groups_from(plane: Plane, group: Int) {
  require 0 <= group <= groups
  decreases groups - group
  claim groups_from(plane, group).size
    == count_in(8 * group, plane_bytes, i => is_nonzero(plane, i))
      + count_in(group, groups, i => mask_of(plane, i) != 0)

  if group < groups {
    size_of_group(plane, group)
    size_of_groups_from(plane, group + 1)
  }
}

proof fn size_of_groups(plane: Plane) {
  spec size = groups_from(plane, 0).size
  claim size
    == count_in(0, plane_bytes, i => is_nonzero(plane, i)) + used_groups_of(plane).count_ones()
  claim (size == 0) == (used_groups_of(plane) == 0)

  size_of_groups_from(plane, 0)
  marks.ones_are_counted(used_groups_of(plane), 0, i => mask_of(plane, i) != 0)
  if used_groups_of(plane) == 0 {
    skips_groups(plane, 0, groups)
  } else {
    takes_group(plane, used_groups_of(plane), 0)
  }
}

// `left` has a bit for each group from `next` on that isn't all zeros.
spec fn are_left(left: u64, plane: Plane, next: Int) -> Bool {
  0 <= next <= groups and every group in 0..groups {
    has_bit(left, group) == (group >= next and mask_of(plane, group) != 0)
  }
}

proof fn skips_groups(plane: Plane, from: Int, to: Int) {
  require 0 <= from <= to <= groups, every group in from..to { mask_of(plane, group) == 0 }
  decreases to - from
  claim groups_from(plane, from) == groups_from(plane, to)
  claim every i in 8 * from..8 * to { plane[i] == 0 }

  if from < to { skips_groups(plane, from + 1, to) }
}

proof fn takes_group(plane: Plane, left: u64, next: Int) {
  require are_left(left, plane, next), left != 0

  spec group = masks.first_set_bit(left)
  spec mask = mask_of(plane, group)
  claim next <= group < groups and are_left(masks.clear_first_set_bit(left), plane, group + 1)
  claim groups_from(plane, next)
    == [mask] + nonzero_bytes(plane, group) + groups_from(plane, group + 1)
  claim is_mask_of(mask, plane[8 * group..8 * group + 8])
    and nonzero_bytes(plane, group).size == mask.count_ones()
  claim every i in 8 * next..8 * group { plane[i] == 0 }

  skips_groups(plane, next, group)
  size_of_group(plane, group)
}

// The groups before `next` have been read from the first `at` bytes.
spec fn has_read(
  packed: [u8],
  at: Int,
  left: u64,
  next: Int,
  plane: Plane,
  written: Plane,
) -> Bool {
  are_left(left, written, next)
    and 0 <= at <= packed.size
    and at + groups_from(written, next).size == groups_from(written, 0).size
    and groups_from(written, next).is_prefix_of(packed[at..])
    and every i in 0..plane_bytes {
      plane[i] == if i < 8 * next { written[i] } else { 0 }
    }
}

proof fn reads_group(
  packed: [u8],
  at: Int,
  left: u64,
  next: Int,
  before: Plane,
  plane: Plane,
  written: Plane,
) {
  require has_read(packed, at, left, next, before, written), left != 0, at < packed.size

  spec group = masks.first_set_bit(left)

  require is_scattered(plane[8 * group..8 * group + 8], packed[at + 1..], packed[at])
  require every i in 0..plane_bytes { i / 8 == group or plane[i] == before[i] }

  claim has_read(
    packed,
    at + 1 + packed[at].count_ones(),
    masks.clear_first_set_bit(left),
    group + 1,
    plane,
    written,
  )

  takes_group(written, left, next)
  prove packed[at] == mask_of(written, group)
  prove nonzero_bytes(written, group).is_prefix_of(packed[at + 1..])
  filter_has_ranks(written[8 * group..8 * group + 8], packed[at], 8)
  prove every k in 0..8 { plane[8 * group + k] == written[8 * group + k] }
}
