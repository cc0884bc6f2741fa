// The last stage of merging, which gives each fan of triangles a vertex of its own.

import vectors { Vec3 }
import ./corners { Corner, Vertex, at_corner, corner_at, index_of, next, slot_of, triangle_of }
import ./sides { is_linked, sides_of }

// There are fewer corners than this, so it isn't any fan's number.
const unnumbered: Vertex = 0xffff_ffff

// Returns the fans' positions, and the same triangles with their fans for vertices. The fans are
// numbered in the order that the triangles first use them.
pub fn number_fans(
  positions: [Vec3<F32>],
  triangles: [[Vertex; 3]],
  opposites: [Corner],
) -> (List<Vec3<F32>>, List<[Vertex; 3]>) {
  proved require is_linked(sides_of(triangles), opposites)

  var centers = List<Vec3<F32>>(), numbered = List.filled(triangles.size, [unnumbered; 3])
  for triangle in 0..triangles.size {
    for slot in 0..3 {
      if numbered[triangle][slot] != unnumbered { continue }
      var corner = corner_at(u32(triangle), slot)
      fan = u32(centers.size)
      centers.push(positions[triangles[triangle][slot]])
      while at_corner(numbered, corner) == unnumbered {
        numbered[triangle_of(corner)][slot_of(corner)] = fan
        corner = next(opposites[index_of(next(corner))])
      }
    }
  }

  // The mesh keeps this list.
  centers.shrink_to_fit()
  (centers, numbered)
}
