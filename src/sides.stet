// The words that claims use for the edges of a plain list of triangles. None of this is compiled.

import ./corners { Corner, Edge, Vertex }

// Each triangle has three sides, which are its edges in the direction that it winds. Side 3t + i
// is the one that corner i of triangle t faces.
pub spec fn sides_of(triangles: [[Vertex; 3]]) -> [Edge] {
  opaque

  claim result.size == 3 * triangles.size
  claim every s in 0..result.size {
    result[s].from == triangles[s / 3][(s + 1) % 3]
      and result[s].to == triangles[s / 3][(s + 2) % 3]
  }

  range_list(0, 3 * triangles.size)
    .map(s => Edge { from: triangles[s / 3][(s + 1) % 3], to: triangles[s / 3][(s + 2) % 3] })
}

// Says that this is the corner which faces side s.
pub spec fn faces(corner: Corner, s: Int) -> Bool { corner >> 30 < 3 and side_of(corner) == s }

pub spec fn side_of(corner: Corner) -> Int { 3 * Int(corner & 0x3fff_ffff) + Int(corner >> 30) }

// No other side runs along the same edge in the same direction.
pub spec fn is_unique(sides: [Edge], s: Int) -> Bool {
  opaque
  0 <= s < sides.size and every other in 0..sides.size { other == s or sides[other] != sides[s] }
}

// The corner faces another side, which runs back along side s.
pub spec fn is_opposite(sides: [Edge], s: Int, corner: Corner) -> Bool {
  other = side_of(corner)
  corner >> 30 < 3
    and 0 <= s < sides.size
    and other < sides.size
    and other != s
    and sides[other].from == sides[s].to
    and sides[other].to == sides[s].from
    and is_unique(sides, s)
}
