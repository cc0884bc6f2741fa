// Cubes from 0 to 100 with slivers in their tops, for the tests and the scripts.

import vectors { Vec3, vec3 }
import ../demo/shapes { Shape }

// The top's corners are vertices 0 to 3, counterclockwise from (0, 0, 100), and the added vertices
// start at 8. The top's triangles come first, and then the two of the side at y = 0.
pub fn block(added: [Vec3<F64>], top: [[u32; 3]]) -> Shape {
  var positions = List<Vec3<F32>>(), triangles = copy top
  for z in [100.0, 0.0] {
    for (x, y) in [(0.0, 0.0), (100.0, 0.0), (100.0, 100.0), (0.0, 100.0)] {
      positions.push(vec3(x, y, z).to_f32())
    }
  }

  for corner in u32(0)..4 {
    following = (corner + 1) % 4
    triangles.extend([[corner + 4, following + 4, following], [corner + 4, following, corner]])
  }

  triangles.extend([[4, 6, 5], [4, 7, 6]])
  Shape { positions: positions + added.map(position => position.to_f32()), triangles }
}

// Half of the top is one triangle, and the other half is strips that end on the diagonal. Those
// come first, and then the fan of slivers that closes the crack.
pub fn fanned_block(strips: u32) -> Shape {
  require strips > 0

  cuts = List.filled_by(strips - 1, k => {
    along = 100.0 * F64(k + 1) / F64(strips)
    vec3(along, along, 100.0)
  })

  diagonal = [u32(0)] + List.filled_by(cuts.size, k => u32(8 + k)) + [u32(2)]
  var top: List<[u32; 3]> = [[0, 1, 2]]
  for k in 0..strips { top.push([diagonal[k], diagonal[k + 1], 3]) }
  for k in 0..strips - 1 { top.push([diagonal[k], 2, diagonal[k + 1]]) }
  block(cuts, top)
}
