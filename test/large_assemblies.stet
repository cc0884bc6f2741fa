// Builds meshes of many bodies, with unused vertices between them. They're large enough for several
// cores, so a body may start or end anywhere in a job.

import random { Rng }
import vectors { vec3 }
import walkmesh { Mesh }
import ../demo/shapes { Shape, cylinder, revolve }
import ../tests/support/meshes { add_body, find }
import ../tests/support/scripts { ensure }

fn main() {
  var rng = random.new(1)
  for round in 0..100 {
    // The sizes are near those at which a build cuts up its work.
    check_assembly((1 << (13 + round % 5)) + rng.below(60) - 40, edit rng)
  }
}

fn check_assembly(size: Size, edit rng: Rng) {
  var whole = Shape {}, bodies = List<List<[u32; 3]>>()
  while whole.triangles.size < size {
    body = any_body(min(size - whole.triangles.size, 10.pow(1 + rng.below(4))), edit rng)
    bodies.push(add_body(edit whole, body))
    whole.positions.grow_by(rng.below(2), vec3(F32.infinity(), 0, 0))
  }

  if rng.below(2) == 0 { rng.shuffle(edit whole.triangles) }
  mesh = Mesh.new(whole.positions, whole.triangles)
  for body in bodies {
    found = body.map(given => find(mesh, given))
    face = mesh.select_face(found[rng.below(found.size)], 180.0)
    ensure(face.sorted() == found.sorted(), "a click at 180 degrees didn't select its body")
  }
}

// A can or a ring, of up to about this many triangles.
fn any_body(most: Size, edit rng: Rng) -> Shape {
  segments = 3 + rng.below(most / 6 + 1)
  if rng.below(2) == 0 { return cylinder(segments) }
  revolve([(1.0, 0.0), (2.0, 0.0), (2.0, 1.0)], segments)
}
