// The words that claims use for the edges of a plain list of triangles. None of this is compiled.

import ./corners { Corner, Edge, Vertex, has_slot, slot_field, triangle_of }
import ./problem { Problem }

// They have the same vertices in the same winding.
pub spec fn is_rotation(a: [Vertex; 3], b: [Vertex; 3]) -> Bool {
  a[0] == b[0] and a[1] == b[1] and a[2] == b[2]
    or a[0] == b[1] and a[1] == b[2] and a[2] == b[0]
    or a[0] == b[2] and a[1] == b[0] and a[2] == b[1]
}

// The triangle winds straight from one vertex to the other.
pub spec fn has_side(triangle: [Vertex; 3], from: Vertex, to: Vertex) -> Bool {
  triangle[0] == from and triangle[1] == to
    or triangle[1] == from and triangle[2] == to
    or triangle[2] == from and triangle[0] == to
}

// The lists are as long as each other, and each has all of the other's triangles.
pub spec fn are_same_triangles(a: [[Vertex; 3]], b: [[Vertex; 3]]) -> Bool {
  opaque
  a.size == b.size
    and (every one in a {
      any other in b { is_rotation(one, other) }
    })
    and (every other in b {
      any one in a { is_rotation(one, other) }
    })
}

// Says that this is one of the triangles' corners, and that it's at this vertex.
pub spec fn is_at(triangles: [[Vertex; 3]], corner: Corner, vertex: Int) -> Bool {
  has_slot(corner)
    and triangle_of(corner) < triangles.size
    and triangles[triangle_of(corner)][slot_field(corner)] == vertex
}

// Each triangle has three sides, which are its edges in the direction that it winds. Side 3t + i
// is the one that corner i of triangle t faces.
pub spec fn sides_of(triangles: [[Vertex; 3]]) -> [Edge] {
  opaque

  claim result.size == 3 * triangles.size
  claim every s in 0..result.size {
    result[s].from == triangles[s / 3][(s + 1) % 3]
      and result[s].to == triangles[s / 3][(s + 2) % 3]
  }

  range_list(0, 3 * triangles.size)
    .map(s => Edge { from: triangles[s / 3][(s + 1) % 3], to: triangles[s / 3][(s + 2) % 3] })
}

// Says that this is the corner which faces side s.
pub spec fn is_facing(corner: Corner, s: Int) -> Bool { has_slot(corner) and side_of(corner) == s }

pub spec fn side_of(corner: Corner) -> Int {
  3 * Int(triangle_of(corner)) + Int(slot_field(corner))
}

pub spec fn have_same_ends(a: Edge, b: Edge) -> Bool { a == b or a.from == b.to and a.to == b.from }

// No other side runs along the same edge, in either direction.
pub spec fn is_lone(sides: [Edge], s: Int) -> Bool {
  0 <= s < sides.size
    and every other in 0..sides.size { other == s or not have_same_ends(sides[other], sides[s]) }
}

// Exactly one triangle has this edge, and it winds this way.
pub spec fn is_open(sides: [Edge], edge: Edge) -> Bool {
  opaque
  any s in 0..sides.size { sides[s] == edge and is_lone(sides, s) }
}

// Two triangles wind the same way along this edge.
pub spec fn is_doubled(sides: [Edge], edge: Edge) -> Bool {
  opaque
  any s in 0..sides.size { sides[s] == edge and not is_unique(sides, s) }
}

// At least three triangles have this edge.
pub spec fn is_branching(sides: [Edge], edge: Edge) -> Bool {
  opaque
  any a in 0..sides.size {
    any b in 0..sides.size {
      any c in 0..sides.size {
        a != b
          and b != c
          and c != a
          and have_same_ends(sides[a], edge)
          and have_same_ends(sides[b], edge)
          and have_same_ends(sides[c], edge)
      }
    }
  }
}

// The problem names an edge, and what it says of that is true.
pub spec fn is_bad_edge(sides: [Edge], problem: Problem) -> Bool {
  match problem {
    :open_edge(edge) => is_open(sides, edge)
    :mixed_winding(edge) => is_doubled(sides, edge)
    :branching_edge(edge) => is_branching(sides, edge)
    else => false
  }
}

// No other side runs along the same edge in the same direction.
pub spec fn is_unique(sides: [Edge], s: Int) -> Bool {
  opaque
  0 <= s < sides.size and every other in 0..sides.size { other == s or sides[other] != sides[s] }
}

// The corner faces another side, which runs back along side s.
pub spec fn is_opposite(sides: [Edge], s: Int, corner: Corner) -> Bool {
  other = side_of(corner)
  has_slot(corner)
    and 0 <= s < sides.size
    and other < sides.size
    and other != s
    and sides[other].from == sides[s].to
    and sides[other].to == sides[s].from
    and is_unique(sides, s)
}

// The list has each side's opposite.
pub spec fn is_linked(sides: [Edge], opposites: [Corner]) -> Bool {
  opposites.size == sides.size and every s in 0..sides.size { is_opposite(sides, s, opposites[s]) }
}

pub spec fn has_open_edge(sides: [Edge]) -> Bool {
  any s in 0..sides.size { is_lone(sides, s) }
}
