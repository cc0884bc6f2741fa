// The last stage of merging, which gives each fan of triangles a vertex of its own.

import vectors { Vec3 }
import ./corners {
  Corner, Vertex, at_corner, corner_at, index_of, max_triangles, next, slot_of, triangle_of,
}
import ./rings { turn_keeps_vertex }
import ./sides { is_at, is_linked, side_of, sides_of }

// There are fewer corners than this, so it isn't any fan's number.
const unnumbered: Vertex = 0xffff_ffff

// Returns the fans' positions, and the same triangles with their fans for vertices. The fans are
// numbered in the order that the triangles first use them.
pub fn number_fans(
  positions: [Vec3<F32>],
  triangles: [[Vertex; 3]],
  opposites: [Corner],
) -> (List<Vec3<F32>>, List<[Vertex; 3]>) {
  proved require is_linked(sides_of(triangles), opposites), triangles.size <= max_triangles
  claim result.1.size == triangles.size
  claim every t, fans in result.1 {
    every slot in 0..3 {
      is_fan_at(result.0, fans[slot], positions, triangles[t][slot])
    }
  }

  var centers = List<Vec3<F32>>(), numbered = List.filled(triangles.size, [unnumbered; 3])
  for triangle in 0..triangles.size {
    for slot in 0..3 {
      if numbered[triangle][slot] != unnumbered { continue }
      var corner = corner_at(u32(triangle), slot)
      fan = u32(centers.size)
      if fan == unnumbered { panic("there are fewer fans than corners") }
      centers.push(positions[triangles[triangle][slot]])
      while at_corner(numbered, corner) == unnumbered {
        invariant are_fans(centers, numbered, positions, triangles, 3 * triangle + slot)
        invariant is_at(triangles, corner, triangles[triangle][slot])
        invariant numbered[triangle][slot] != unnumbered or corner == corner_at(u32(triangle), slot)

        numbered[triangle_of(corner)][slot_of(corner)] = fan
        corner = next(opposites[index_of(next(corner))])
      }
    }
  }

  // The mesh keeps this list.
  centers.shrink_to_fit()
  (centers, numbered)
}

pub spec fn is_fan_at(
  centers: [Vec3<F32>],
  fan: Vertex,
  positions: [Vec3<F32>],
  vertex: Vertex,
) -> Bool {
  fan < centers.size and vertex < positions.size and identical(centers[fan], positions[vertex])
}

// The corners before `end` have their fans, and so may some of the later ones.
spec fn are_fans(
  centers: [Vec3<F32>],
  numbered: [[Vertex; 3]],
  positions: [Vec3<F32>],
  triangles: [[Vertex; 3]],
  end: Int,
) -> Bool {
  numbered.size == triangles.size and every t, fans in numbered {
    every slot in 0..3 {
      if fans[slot] == unnumbered {
        3 * t + slot >= end
      } else {
        is_fan_at(centers, fans[slot], positions, triangles[t][slot])
      }
    }
  }
}
