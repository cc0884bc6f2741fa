// Cubes for the tests and the scripts, some with slivers in their tops.

import vectors { Vec3, vec3 }
import ../../demo/shapes { Shape }

// Vertex v is at `size` times (v % 2, v / 2 % 2, v / 4). Each side has two triangles in a row.
pub fn box(size: F32) -> Shape {
  corners = List.filled_by(8, v => vec3(F32(v % 2), F32(v / 2 % 2), F32(v / 4)).scale(size))
  bottom_and_top: List<[u32; 3]> = [[0, 2, 3], [0, 3, 1], [4, 5, 7], [4, 7, 6]]
  front_and_back: List<[u32; 3]> = [[0, 1, 5], [0, 5, 4], [2, 6, 7], [2, 7, 3]]
  sides: List<[u32; 3]> = [[0, 4, 6], [0, 6, 2], [1, 3, 7], [1, 7, 5]]
  Shape { positions: corners, triangles: bottom_and_top + front_and_back + sides }
}

// A, B, C and D, counterclockwise from the one above the origin.
pub const top_corners: [u32; 4] = [4, 5, 7, 6]

// A box from 0 to 100 with another top, whose added vertices start at 8. The top's triangles come
// first, and then the two of the side at y = 0.
pub fn block(added: [Vec3<F64>], top: [[u32; 3]]) -> Shape {
  Shape { positions, triangles } = box(100)
  Shape {
    positions: positions + added.map(position => position.to_f32()),
    triangles: top + triangles[4..] + triangles[..2],
  }
}

// The top is ABC, AMD, MCD and then ACM, where M is this far above the diagonal.
pub fn cracked_block(along: F64, height: F64 = 0.0) -> Shape {
  [a, b, c, d] = top_corners
  m = u32(8)
  block([vec3(along, along, 100.0 + height)], [[a, b, c], [a, m, d], [m, c, d], [a, c, m]])
}

// Half of the top is one triangle, and the other half is strips that end on the diagonal. Those
// come first, and then the fan of slivers that closes the crack.
pub fn fanned_block(strips: u32) -> Shape {
  require strips > 0

  cuts = List.filled_by(strips - 1, k => {
    along = 100.0 * F64(k + 1) / F64(strips)
    vec3(along, along, 100.0)
  })

  [a, b, c, d] = top_corners
  diagonal = [a] + List.filled_by(cuts.size, k => u32(8 + k)) + [c]
  var top: List<[u32; 3]> = [[a, b, c]]
  for k in 0..strips { top.push([diagonal[k], diagonal[k + 1], d]) }
  for k in 0..strips - 1 { top.push([diagonal[k], c, diagonal[k + 1]]) }
  block(cuts, top)
}
