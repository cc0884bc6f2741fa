// README.md's example of a drag.

import vectors { Vec3 }
import walkmesh { Mesh, Move, Triangle }

// Where a face's vertices were when a drag began, and how far it has gone since.
pub type Drag { starts: List<Move>, offset: Vec3<F64> = Vec3.zero() }

// It's fine to list a vertex once for each of its triangles.
pub fn Drag.new(mesh: Mesh, face: [Triangle]) -> Drag {
  vertices = face.flat_map(triangle => mesh.vertices(triangle))
  Drag { starts: vertices.map(vertex => Move { vertex, position: mesh.positions[vertex] }) }
}

// Each step moves from the start by the whole offset, so that rounding doesn't build up.
pub fn Drag.step(edit self, edit mesh: Mesh, step: Vec3<F32>) {
  offset = @offset + step.to_f64()
  mesh.move_vertices(@starts.map(start => {
    Move { ..start, position: (start.position.to_f64() + offset).to_f32() }
  }))

  @offset = offset
}
