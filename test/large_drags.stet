// Times moves on large meshes, and some that are laid out to be slow.

import math { tau }
import random
import vectors { vec3 }
import walkmesh { Mesh, Move, Part, Triangle, Vertex }
import ../demo/shapes { cylinder, revolve }
import ../tests/support/balls { ball }
import ../tests/support/meshes { find }
import ../tests/support/scripts { ensure, time }
import ../tests/support/stl_files { binary_file }

fn main() {
  check_torus()
  check_opened_part()
  check_huge_fans()
}

fn check_torus() {
  outline = List.filled_by(2000, i => {
    angle = tau * F64(i) / 2000.0
    (100.0 + 30.0 * angle.cos(), 30.0 * angle.sin())
  })

  torus = revolve(outline, 2500)
  var mesh = Mesh.new(torus.positions, torus.triangles), rng = random.new(1)
  ensure(mesh.triangle_count() == 10_000_000, "the torus is the wrong size")

  picked = List.filled_by(10_000, _ => u32(rng.below(torus.positions.size)))
  time("10,000 calls on a torus", 1s, () => {
    for vertex in picked { mesh.move_vertices([raised(mesh, vertex, 0.001)]) }
  })

  var expected = copy torus.positions
  for vertex in picked { expected[vertex].z += 0.001 }
  ensure(mesh.positions == expected, "the wrong vertices moved")

  // Squashing the torus gives it a sharp rim, inside and out.
  for edit position in expected { position.z *= 0.001 }
  var moves = List.filled_by(expected.size, i => Move { vertex: u32(i), position: expected[i] })
  rng.shuffle(edit moves)
  time("all of a torus", 60s, () => mesh.move_vertices(moves))
  face = Mesh.new(expected, torus.triangles).select_face(Triangle(0), 30.0)
  ensure(face.size == 5_000_000, "the rims aren't sharp")
  ensure(mesh.select_face(Triangle(0), 30.0) == face, "a fresh build selects another face")
}

fn check_opened_part() {
  var part = Part.from_stl(binary_file(ball(500)), 0.000001)
  time("10,000 calls on an opened part", 1s, () => {
    for i in u32(0)..10_000 { part.mesh.move_vertices([raised(part.mesh, 49 * i, 0.001)]) }
  })
}

// Vertex 0 is the center of the can's bottom, and its rim comes next.
fn check_huge_fans() {
  segments = 250_000
  can = cylinder(segments)
  var mesh = Mesh.new(can.positions, can.triangles)
  time("10,000 calls on a fan's rim", 1s, () => {
    for i in u32(0)..10_000 { mesh.move_vertices([raised(mesh, 1 + 25 * i, 0.0)]) }
  })

  // A caller who lists each corner of a face repeats its center. If each of those went round the
  // fan, this would take hours.
  bottom = can.triangles[..segments]
  moves = bottom.flat_map(corners => corners.map(vertex => raised(mesh, vertex, -1.0)))
  time("each corner of a fan", 10s, () => mesh.move_vertices(moves))
  clicked = find(mesh, bottom[0])
  ensure(mesh.select_face(clicked, 30.0).size == segments, "the bottom isn't one face")
}

fn raised(mesh: Mesh, vertex: Vertex, height: F32) -> Move {
  Move { vertex, position: mesh.positions[vertex] + vec3(0, 0, height) }
}
