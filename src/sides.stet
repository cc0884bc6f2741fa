// The words that claims use for the edges of a plain list of triangles. None of this is compiled.

import ./corners { Edge, Vertex }

// Each triangle has three sides, which are its edges in the direction that it winds. Side 3t + i
// is the one that corner i of triangle t faces.
pub spec fn sides_of(triangles: [[Vertex; 3]]) -> [Edge] {
  opaque

  claim result.size == 3 * triangles.size
  claim every s in 0..result.size {
    result[s].from == triangles[s / 3][(s + 1) % 3]
      and result[s].to == triangles[s / 3][(s + 2) % 3]
  }

  range_list(0, 3 * triangles.size)
    .map(s => Edge { from: triangles[s / 3][(s + 1) % 3], to: triangles[s / 3][(s + 2) % 3] })
}
