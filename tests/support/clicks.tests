// Clicks that go by a triangle's vertices, whatever number the mesh gave it.

import walkmesh { Degrees, Mesh }
import ../../demo/shapes { Shape }
import ./meshes { build, find }
import ./plain { in_order }

// Returns a face's triangles by their vertices, as `in_order` lists them.
pub fn face_at(mesh: Mesh, clicked: [u32; 3], max_angle: Degrees) -> List<[u32; 3]> {
  start = find(mesh, clicked)
  face = mesh.select_face(start, max_angle)
  expect face[0] == start
  in_order(face.map(triangle => mesh.vertices(triangle)))
}

// Builds a shape, and clicks one of its triangles.
pub fn face_of(shape: Shape, clicked: Int, max_angle: Degrees) -> List<[u32; 3]> {
  face_at(build(shape), shape.triangles[clicked], max_angle)
}
