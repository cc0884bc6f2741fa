// A triangle has three corners, in winding order. Each corner faces the edge between the other two,
// and its opposite is the corner that faces that edge from the other side.
//
// This file has the whole layout of a corner, and of a link, which is a corner's opposite as the
// table stores it. Each is a u32, with the slot on top so that a walk never has to divide.
//
//                         bits 31, 30   bits 29 to 25   bits 24 to 0
//   a corner              slot          triangle . . . . . . . . . .
//   a link                slot          grade           triangle
//   a signpost's link     no_slot       the signpost's index . . . .   (opposite_table.stet)
//   a face's queue entry  way back      triangle . . . . . . . . . .   (selection.stet)
//
// In a mesh of over 2^25 triangles, their numbers take the lowest bits of the grade, and what's
// left of it stands for a wider band of angles. A table's `corner_mask` has the bits that aren't
// the grade's.

// A vertex is its position's place in the caller's list.
pub type Vertex = u32

// A triangle's place in the sorted table.
pub type Triangle = distinct u32

// An edge in the direction that its triangle winds.
pub data Edge { from: Vertex, to: Vertex }

// A corner's place in its triangle.
pub type Slot = Int where 0 <= it < 3

pub type Corner = u32

const slot_shift = 30
const slot_mask: u32 = 3 << slot_shift
pub const max_triangles = 1 << slot_shift

// The top two bits of a corner or a link, which may be `no_slot`.
pub inline fn slot_field(word: u32) -> u32 { word >> slot_shift }

// Returns a word that has nothing but this in its slot field.
pub inline fn slot_bits(field: u32) -> u32 {
  require field <= no_slot

  field << slot_shift
}

// No corner has a fourth slot, which leaves these words free to mean something else.
pub const no_slot: u32 = 3
pub const first_signpost: u32 = no_slot << slot_shift
pub const no_way_back: u32 = no_slot << slot_shift
pub const no_corner: u32 = u32.max_value()

pub inline fn has_slot(word: u32) -> Bool { slot_field(word) < no_slot }

pub inline fn corner_at(triangle: u32, slot: Slot) -> Corner {
  require triangle < max_triangles

  slot_bits(u32(slot)) | triangle
}

pub inline fn triangle_of(corner: Corner) -> u32 { corner & (max_triangles - 1) }

pub inline fn slot_of(corner: Corner) -> Slot { slot_field(corner) }

// These are tables, since a branch on a slot can't be predicted.
const next_slots: [Slot; 3] = [1, 2, 0]
const previous_slots: [Slot; 3] = [2, 0, 1]

pub inline fn next_slot(slot: Slot) -> Slot { next_slots[slot] }

pub inline fn previous_slot(slot: Slot) -> Slot { previous_slots[slot] }

pub inline fn next(corner: Corner) -> Corner {
  require has_slot(corner)
  claim triangle_of(result) == triangle_of(corner)
  claim slot_of(result) == (slot_of(corner) + 1) % 3

  corner_at(triangle_of(corner), next_slot(slot_of(corner)))
}

pub inline fn previous(corner: Corner) -> Corner {
  require has_slot(corner)
  claim triangle_of(result) == triangle_of(corner)
  claim slot_of(result) == (slot_of(corner) + 2) % 3

  corner_at(triangle_of(corner), previous_slot(slot_of(corner)))
}

// Goes on round a corner's triangle, by as many slots as another corner has.
pub inline fn rotated_by(corner: Corner, other: Corner) -> Corner {
  // The slots add up in the top bits. Taking 3 from them wraps round unless they've reached it.
  sum = u64(corner) + u64(other & slot_mask)
  u32.wrap(min(sum, sum -% u64(slot_bits(3))))
}

// A corner's place in a list that has three items for each triangle.
pub inline fn index_of(corner: Corner) -> Size {
  3 * Int(triangle_of(corner)) + Int(slot_field(corner))
}

// Starts to load a triangle's items in such a list. They may lie across two cache lines.
pub inline fn prefetch_row(items: [u32], triangle: u32) {
  items.prefetch(3 * Int(triangle))
  items.prefetch(3 * Int(triangle) + 2)
}

pub inline fn at_corner(items: [[u32; 3]], corner: Corner) -> u32 {
  items[triangle_of(corner)][slot_of(corner)]
}

pub fn edge_facing(triangles: [[Vertex; 3]], corner: Corner) -> Edge {
  Edge { from: at_corner(triangles, next(corner)), to: at_corner(triangles, previous(corner)) }
}

// sharpness.stet says what a grade means.
pub const grade_bits = 5
const grade_shift = slot_shift - grade_bits

// Keeps as much of the grade as fits outside the mask.
pub inline fn pack_link(opposite: Corner, grade: u8, corner_mask: u32) -> u32 {
  opposite | u32((u64(grade) << grade_shift) & u64(~corner_mask))
}

// In a large mesh, the lowest of these bits are the triangle's.
pub inline fn grade_field(link: u32) -> u32 { (link >> grade_shift) & ((1 << grade_bits) - 1) }

// Returns the bits of a link that its corner takes. The rest are left for its grade.
pub fn corner_mask_for(triangle_count: Size, max_grade_bits: Int) -> u32 {
  require triangle_count <= max_triangles, 0 <= max_grade_bits <= grade_bits
  claim every corner: Corner {
    if triangle_of(corner) < triangle_count { corner & result == corner }
  }

  claim has_room(result, triangle_count)

  triangle_bits = max(slot_shift - max_grade_bits, max(triangle_count - 1, 0).bit_width())
  slot_mask | u32((1 << triangle_bits) - 1)
}

// The mask is one of those that leave up to five bits for a grade, and covers every triangle.
pub spec fn has_room(corner_mask: u32, triangle_count: Int) -> Bool {
  corner_mask is 0xc1ff_ffff | 0xc3ff_ffff | 0xc7ff_ffff | 0xcfff_ffff | 0xdfff_ffff | 0xffff_ffff
    and triangle_count <= triangle_of(corner_mask) + 1
}

// What claims say that a link is. It's kept apart from `pack_link`, which it checks.
pub spec fn link_of(opposite: Corner, grade: u8, corner_mask: u32) -> u32 {
  opaque
  opposite | u32((u64(grade) << grade_shift) & u64(~corner_mask))
}
