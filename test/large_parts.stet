// Checks the rules on parts of about a million triangles, which also puts the build on several
// cores.

import walkmesh { Mesh, Problem, Triangle }
import ../bench/workpieces { plate }
import ../demo/shapes { Shape, cylinder, flange, revolve }
import ../tests/support/meshes { find }
import ../tests/support/scripts { ensure }

fn main() {
  band = 2 * 50 * 1500
  check_part(flange(50, 1500), [band, band, 3 * band, band, band])

  // If walks around its two fans weren't short, this would take many minutes.
  check_part(cylinder(250_000), [250_000, 500_000, 250_000])

  // The top's triangles are narrow enough for slivers, but have no wide angle.
  rod = revolve([(0.0, 0.0), (1.0, 0.0), (1.0, 100.0), (0.0, 100.0)], 100_000)
  check_part(rod, [100_000, 200_000, 100_000])

  // These digests are from before any tuning, when a build and a click took one step at a time.
  ensure(digest(plate(500).shape) == 0xd20715eb17d0682d, "the plate's answers changed")
  ensure(
    digest(plate(500).scrambled().shape) == 0xef368f5723c72941,
    "the shuffled plate's answers changed",
  )

  check_refusals(plate(200).scrambled().shape)
}

// Adds something bad at the end of a part that's large enough to be built on several cores.
fn check_refusals(shape: Shape) {
  (new, last) = (u32(shape.positions.size), shape.triangles.size)
  (a, b, c) = (new, new + 1, new + 2)
  ensure(refusal(shape, [[a, b, c + 1]]) == :missing_vertex(last, c + 1), "a vertex is missing")
  ensure(refusal(shape, [[a, b, b]]) == :repeated_vertex(last, b), "a vertex is repeated")
  ensure(refusal(shape, [[a, b, c], [c, b, a]]) == :flat_shell(last, last + 1), "a shell is flat")
  pinched = refusal(shape, [[a, c, b], [a, b, 7], [b, c, 7], [c, a, 7]])
  ensure(pinched == :pinched_vertex(7), "a vertex is pinched")

  var broken = copy shape
  broken.positions[new - 1].x = F32.infinity()
  ensure(refusal(broken, []) == :not_finite(new - 1), "a position isn't finite")
}

// Builds the shape with three more vertices, and these triangles.
fn refusal(shape: Shape, more: [[u32; 3]]) -> Problem {
  _ = Mesh.new(shape.positions + shape.positions[..3], shape.triangles + more) catch problem {
    return problem
  }

  panic("a bad mesh was accepted")
}

// Mixes a mesh's triangles, rings and some of its faces, in the order that they come in.
fn digest(shape: Shape) -> u64 {
  mesh = Mesh.new(shape.positions, shape.triangles)
  var sum = u64(mesh.link_bytes())
  for [a, b, c] in mesh.triangles() { sum = mix(mix(mix(sum, a), b), c) }
  for center in 0..shape.positions.size {
    for spoke in mesh.ring(u32(center)) { sum = mix(mix(sum, spoke.vertex), u32(spoke.triangle)) }
  }

  for click, angle in [0.0, 0.1, 0.5, 1.0, 3.75, 15.0, 45.0, 89.0, 90.0, 180.0] {
    for triangle in mesh.select_face(Triangle(u32(click * shape.triangles.size / 10)), angle) {
      [a, b, c] = mesh.vertices(triangle)
      sum = mix(mix(mix(sum, a), b), c)
    }
  }

  sum
}

fn mix(sum: u64, value: u32) -> u64 { sum *% 1_000_003 +% u64(value) }

// Each face's triangles are consecutive in the shape's list.
fn check_part(shape: Shape, face_sizes: [Int]) {
  mesh = Mesh.new(shape.positions, shape.triangles)
  ensure(mesh.triangle_count() == shape.triangles.size, "the number of triangles changed")
  ensure(
    100 * mesh.link_bytes() <= 51 * 24 * shape.triangles.size,
    "it takes over 51% of the usual space",
  )

  listed = mesh.triangles()
  found = shape.triangles.map(given => {
    triangle = find(mesh, given)
    [a, b, c] = given
    ensure([[a, b, c], [b, c, a], [c, a, b]].has(listed[Int(triangle)]), "a triangle changed")
    triangle
  })

  var start = 0
  for size in face_sizes {
    face = mesh.select_face(found[start + size / 2], 30.0)
    ensure(face.sorted() == found[start..start + size].sorted(), "the wrong face was selected")
    start += size
  }

  last = shape.triangles.size - 1
  _ = Mesh.new(shape.positions, shape.triangles[..last]) catch :open_edge(edge) {
    return ensure(
      shape.triangles[last].has(edge.from) and shape.triangles[last].has(edge.to),
      "the wrong edge was named",
    )
  }

  panic("a mesh with a hole was accepted")
}
