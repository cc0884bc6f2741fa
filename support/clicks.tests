// Clicks that go by a triangle's vertices, whatever number the mesh gave it.

import walkmesh { Degrees, Mesh }
import ../demo/shapes { Shape }
import ./plain { in_order }

// Clicks one of the triangles that a mesh was built from.
pub fn face_of(shape: Shape, clicked: Int, max_angle: Degrees) -> List<[u32; 3]> {
  mesh = Mesh.new(shape.positions, shape.triangles)
  start = mesh.find_triangle(shape.triangles[clicked]) else panic("a triangle was lost")
  face = mesh.select_face(start, max_angle)
  expect face[0] == start
  in_order(face.map(triangle => mesh.vertices(triangle)))
}
