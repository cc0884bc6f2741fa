// Refuses triangles that no build could use, before any is linked.

import ./corners { Vertex, max_triangles }
import ./jobs
import ./problem { Problem }

// Checks that each triangle has three different vertices, and that they exist.
pub fn check_triangles(triangles: [[Vertex; 3]], vertex_count: Size) fails Problem {
  // The limit is spelled out, so that this checks `max_triangles` too.
  claim succeeds
    == (triangles.size <= 1 << 30
      and every triangle in triangles { is_well_formed(triangle, vertex_count) })

  if triangles.size > max_triangles { fail :too_many_triangles }
  index = jobs.find_where(
    triangles,
    ([a, b, c]) => max(a, max(b, c)) >= vertex_count or a == b or a == c or b == c,
  ) else return

  [a, b, c] = triangles[index]
  highest = max(a, max(b, c))
  if highest >= vertex_count { fail :missing_vertex(index, highest) }
  fail :repeated_vertex(index, if b == c { b } else { a })
}

pub spec fn is_well_formed(triangle: [Vertex; 3], vertex_count: Int) -> Bool {
  every i in 0..3 {
    triangle[i] < vertex_count and triangle[i] != triangle[(i + 1) % 3]
  }
}
