// A triangle has three corners, in winding order. Each corner faces the edge between the other two,
// and its opposite is the corner that faces that edge from the other side.

// A vertex is its position's place in the caller's list.
pub type Vertex = u32

// A triangle's place in the sorted table.
pub type Triangle = distinct u32

// An edge in the direction that its triangle winds.
pub data Edge { from: Vertex, to: Vertex }

// A corner's place in its triangle.
pub type Slot = Int where 0 <= it < 3

// A corner has its slot in the top two bits and its triangle in the rest, so that a walk never has
// to divide.
pub type Corner = u32

pub const max_triangles = 1 << 30

pub inline fn corner_at(triangle: u32, slot: Slot) -> Corner {
  require triangle < max_triangles

  (u32(slot) << 30) | triangle
}

pub inline fn triangle_of(corner: Corner) -> u32 { corner & (max_triangles - 1) }

pub inline fn slot_of(corner: Corner) -> Slot { corner >> 30 }

// These are tables, since a branch on a slot can't be predicted.
const next_slots: [Slot; 3] = [1, 2, 0]
const previous_slots: [Slot; 3] = [2, 0, 1]

pub inline fn next_slot(slot: Slot) -> Slot { next_slots[slot] }

pub inline fn previous_slot(slot: Slot) -> Slot { previous_slots[slot] }

pub inline fn next(corner: Corner) -> Corner {
  require corner >> 30 < 3
  claim triangle_of(result) == triangle_of(corner)
  claim slot_of(result) == (slot_of(corner) + 1) % 3

  corner_at(triangle_of(corner), next_slot(slot_of(corner)))
}

pub inline fn previous(corner: Corner) -> Corner {
  require corner >> 30 < 3
  claim triangle_of(result) == triangle_of(corner)
  claim slot_of(result) == (slot_of(corner) + 2) % 3

  corner_at(triangle_of(corner), previous_slot(slot_of(corner)))
}

// A corner's place in a list that has three items for each triangle.
pub inline fn index_of(corner: Corner) -> Size { 3 * Int(triangle_of(corner)) + Int(corner >> 30) }

// Starts to load a triangle's items in such a list. They may lie across two cache lines.
pub inline fn prefetch_row(items: [u32], triangle: u32) {
  items.prefetch(3 * Int(triangle))
  items.prefetch(3 * Int(triangle) + 2)
}

pub inline fn at_corner(items: [[u32; 3]], corner: Corner) -> u32 {
  items[triangle_of(corner)][slot_of(corner)]
}

pub fn edge_facing(triangles: [[Vertex; 3]], corner: Corner) -> Edge {
  Edge { from: at_corner(triangles, next(corner)), to: at_corner(triangles, previous(corner)) }
}
