// The second stage of a build, which gives each vertex a triangle of its own.
//
// Each shell is searched across its edges. The two vertices of an edge that's crossed are always
// paired already, so the triangle beyond it has at most one new vertex, and is paired with that.

import bitset { BitSet }
import ./corners { Vertex, next, previous, vertex_at }
import ./problem { Problem }

// Stands for the anchor of a vertex that no triangle uses. It's above every corner's number.
pub const no_anchor: u32 = 0xffff_ffff

// Returns each vertex's anchor, which is its corner in the triangle that it's paired with.
pub fn find_anchors(triangles: [[Vertex; 3]], opposites: [u32], vertex_count: Size) -> List<u32>
    fails Problem {
  var anchors = List.filled(vertex_count, no_anchor)
  var visited = BitSet.new(), entrances = Deque<u32>()
  for seed in 0..triangles.size {
    if visited.has(seed) { continue }

    // A shell's first triangle has three new vertices, so two of them take its neighbors. Those
    // three triangles form a disk, which can't cut the rest of the shell in two. Only a shell of
    // two triangles lacks them, and it has too few for any pairing.
    first = 3 * seed
    second = next(opposites[first + 2])
    third = previous(opposites[first + 1])
    if second / 3 == third / 3 { fail :flat_shell(seed, second / 3) }
    for corner in [first, second, third] {
      anchors[vertex_at(triangles, corner)] = u32(corner)
      visited.add(corner / 3)
    }

    visited.add(opposites[first] / 3)
    entrances.push_back(opposites[first])
    while entrances.pop_front() is some(tip) {
      edit anchor = anchors[vertex_at(triangles, tip)]
      if anchor == no_anchor { anchor = tip }
      for corner in [next(tip), previous(tip)] {
        entrance = opposites[corner]
        if not visited.add(entrance / 3) { continue }
        triangles.prefetch(entrance / 3)
        opposites.prefetch(entrance)
        entrances.push_back(entrance)
      }
    }
  }

  anchors
}
