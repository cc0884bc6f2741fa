// Builds and searches meshes, for the tests, the scripts and the benchmark.

import walkmesh { Mesh, Triangle }
import ../../demo/shapes { Shape }

pub fn build(take shape: Shape) -> Mesh { Mesh.new(take shape.positions, shape.triangles) }

// Finds a triangle that the mesh was built with.
pub inline fn find(mesh: Mesh, vertices: [u32; 3]) -> Triangle {
  mesh.find_triangle(vertices) else panic("a triangle was lost")
}

// Adds a body with vertices of its own, and returns its triangles in their new numbers.
pub fn add_body(edit whole: Shape, body: Shape) -> ignorable List<[u32; 3]> {
  first = u32(whole.positions.size)
  triangles = body.triangles.map(([a, b, c]) => [first + a, first + b, first + c])
  whole.positions.extend(body.positions)
  whole.triangles.extend(triangles)
  triangles
}
