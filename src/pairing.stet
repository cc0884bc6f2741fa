// The second stage of a build, which gives each vertex a triangle of its own.
//
// Each shell is searched across its edges. The two vertices of an edge that's crossed are always
// paired already, so the triangle beyond it has at most one new vertex, and is paired with that.

import bitset { BitSet }
import ./corners { Corner, Vertex, at_corner, corner_at, index_of, next, previous, triangle_of }
import ./problem { Problem }

// Stands for the anchor of a vertex that no triangle uses. It's above every corner's number.
pub const no_anchor: u32 = 0xffff_ffff

// Returns each vertex's anchor, which is its corner in the triangle that it's paired with.
pub fn find_anchors(
  triangles: [[Vertex; 3]],
  opposites: [Corner],
  vertex_count: Size,
) -> List<Corner> fails Problem {
  var anchors = List.filled(vertex_count, no_anchor)
  var visited = BitSet.new(), entrances = Deque<u32>()
  for seed in 0..triangles.size {
    if visited.has(seed) { continue }

    // A shell's first triangle has three new vertices, so two of them take its neighbors. Those
    // three triangles form a disk, which can't cut the rest of the shell in two. Only a shell of
    // two triangles lacks them, and it has too few for any pairing.
    first = corner_at(u32(seed), 0)
    second = next(opposites[3 * seed + 2])
    third = previous(opposites[3 * seed + 1])
    if triangle_of(second) == triangle_of(third) { fail :flat_shell(seed, triangle_of(second)) }
    for corner in [first, second, third] {
      anchors[at_corner(triangles, corner)] = corner
      visited.add(triangle_of(corner))
    }

    visited.add(triangle_of(opposites[3 * seed]))
    entrances.push_back(opposites[3 * seed])
    while entrances.pop_front() is some(tip) {
      edit anchor = anchors[at_corner(triangles, tip)]
      if anchor == no_anchor { anchor = tip }
      for corner in [next(tip), previous(tip)] {
        entrance = opposites[index_of(corner)]
        if not visited.add(triangle_of(entrance)) { continue }
        triangles.prefetch(triangle_of(entrance))
        opposites.prefetch(index_of(entrance))
        entrances.push_back(entrance)
      }
    }
  }

  anchors
}
