// README.md's example of a drag.

import vectors { Vec3 }
import walkmesh { Mesh, Move, Triangle }

// Takes one step of a drag. It's fine to list a vertex once for each of its triangles.
pub fn drag(edit mesh: Mesh, face: [Triangle], step: Vec3<F32>) {
  var moves = List<Move>()
  for triangle in face {
    for vertex in mesh.vertices(triangle) {
      moves.push(Move { vertex, position: mesh.positions[vertex] + step })
    }
  }

  mesh.move_vertices(moves)
}
