// The tetrahedron that the cases for merging and for STL files are made of.

import vectors { Vec3, vec3 }
import walkmesh { LooseTriangle, Part }

pub const o: Vec3<F32> = vec3(0, 0, 0)
pub const x: Vec3<F32> = vec3(10, 0, 0)
pub const y: Vec3<F32> = vec3(0, 10, 0)
pub const z: Vec3<F32> = vec3(0, 0, 10)

pub fn tetrahedron() -> List<LooseTriangle> { [[o, y, x], [o, x, z], [x, y, z], [y, o, z]] }

pub fn moved(triangles: [LooseTriangle], offset: Vec3<F32>) -> List<LooseTriangle> {
  triangles.map(([a, b, c]) => [a + offset, b + offset, c + offset])
}

// Returns the places of the tetrahedron's four triangles, if the mesh has them and no others.
pub fn tetrahedron_places(part: Part) -> List<u32>? {
  if part.mesh.triangle_count() != 4 or part.places.size != 4 { return none }
  triangles: List<[u32; 3]> = [[0, 1, 2], [0, 2, 3], [2, 1, 3], [1, 0, 3]]
  var places = List<u32>()
  for vertices in triangles {
    places.push(part.places[Int(try part.mesh.find_triangle(vertices))])
  }

  places
}

pub fn is_the_tetrahedron(part: Part) -> Bool {
  part.mesh.positions == [o, y, x, z]
    and tetrahedron_places(part) == [0, 1, 2, 3]
    and part.left_out.is_empty()
}
