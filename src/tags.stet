// While a side is being linked, its tag says which one it is. From the top, that has its lower
// vertex's place in its range, its triangle's place in its chunk, and the slot of the corner that
// faces it.

import ./corners { Corner, slot_bits }

pub type Tag = u32

const slot_width = 2
const triangle_width = 16
const low_shift = triangle_width + slot_width

// The largest chunks and ranges whose places fit.
pub const max_chunk_size = 1 << triangle_width
pub const max_range_bits = 32 - low_shift

pub inline fn pack_tag(low: u32, triangle: u32, slot: u32) -> Tag {
  require low < 1 << max_range_bits, triangle < max_chunk_size, slot < 3
  claim low_of(result) == low and facing_corner(result, 0) == slot_bits(slot) + triangle
  claim slot_in(result) == slot and index_in_chunk(result) == 3 * triangle + slot

  (low << low_shift) | (triangle << slot_width) | slot
}

pub inline fn low_of(tag: Tag) -> u32 { tag >> low_shift }

inline fn triangle_in(tag: Tag) -> u32 { (tag >> slot_width) & (max_chunk_size - 1) }

pub inline fn slot_in(tag: Tag) -> u32 { tag & ((1 << slot_width) - 1) }

pub inline fn facing_corner(tag: Tag, first_triangle: u32) -> Corner {
  slot_bits(slot_in(tag)) + triangle_in(tag) + first_triangle
}

// The side's place in its chunk, before the sides were sorted.
pub spec fn index_in_chunk(tag: Tag) -> Int { 3 * Int(triangle_in(tag)) + Int(slot_in(tag)) }

// Works that out without taking the two fields apart. Together they're 4 * triangle + slot, which
// is too much by just the triangle.
pub inline fn unsorted_place(tag: Tag) -> Int {
  claim result == index_in_chunk(tag)

  both = Int(tag & ((1 << low_shift) - 1))
  both - (both >> slot_width)
}
