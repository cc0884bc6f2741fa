// Triangle t has the corners 3t, 3t + 1 and 3t + 2, in winding order. Each corner faces the edge
// between the other two, and its opposite is the corner that faces that edge from the other side.

// A vertex is its position's place in the caller's list.
pub type Vertex = u32

// A triangle's place in the sorted table.
pub type Triangle = distinct u32

// An edge in the direction that its triangle winds.
pub data Edge { from: Vertex, to: Vertex }

// A link has 32 bits, in which it has to number the corners and the signposts.
pub const max_triangles = 1 << 30

pub fn triangle_of(corner: Size) -> Triangle { Triangle(u32(corner / 3)) }

pub fn next(corner: Size) -> Int {
  claim result / 3 == corner / 3 and result % 3 == (corner + 1) % 3

  if corner % 3 == 2 { corner - 2 } else { corner + 1 }
}

pub fn previous(corner: Size) -> Int {
  claim result / 3 == corner / 3 and result % 3 == (corner + 2) % 3

  if corner % 3 == 0 { corner + 2 } else { corner - 1 }
}

pub fn vertex_at(triangles: [[Vertex; 3]], corner: Size) -> Vertex {
  triangles[corner / 3][corner % 3]
}

pub fn edge_facing(triangles: [[Vertex; 3]], corner: Size) -> Edge {
  Edge { from: vertex_at(triangles, next(corner)), to: vertex_at(triangles, previous(corner)) }
}
