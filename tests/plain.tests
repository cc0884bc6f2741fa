// Slow and obvious answers, from a plain list of triangles. Nothing here calls the package.

import ./surfaces { rotated }

// Starts a triangle at its lowest vertex, which keeps its winding.
pub fn canonical(triangle: [u32; 3]) -> [u32; 3] {
  rotated(triangle, triangle.find_min_by(vertex => vertex) else panic("a triangle isn't empty"))
}

// Two lists give the same result if they differ only in their order and their rotations.
pub fn in_order(triangles: [[u32; 3]]) -> List<[u32; 3]> {
  triangles.map(canonical).sorted_by(t => (t[0], t[1], t[2]))
}
