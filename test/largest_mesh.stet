// Builds the smallest closed mesh whose triangles' numbers take a bit from the grades. It needs
// about 1.5 GB.

import walkmesh { Mesh }
import ../demo/shapes { revolve }
import ../tests/support/meshes { find }
import ../tests/support/scripts { ensure }

fn main() {
  // A tall can, with two triangles for each vertex of each circle.
  (circles, segments) = (65_281, 257)
  side = List.filled_by(circles, i => (1.0, F64(i)))
  can = revolve([(0.0, 0.0)] + side + [(0.0, F64(circles - 1))], segments)
  count = can.triangles.size
  ensure(count == (1 << 25) + 2, "the can is the wrong size")

  mesh = Mesh.new(can.positions, can.triangles)
  ensure(digest(mesh.triangles()) == digest(can.triangles), "a triangle changed")
  for (first, size) in [(0, segments), (segments, count - 2 * segments), (count - 1, segments)] {
    clicked = find(mesh, can.triangles[first])
    ensure(mesh.select_face(clicked, 30.0).size == size, "the wrong face was selected")
  }
}

// It depends on each triangle's winding, but not on their order or on which vertex is first.
fn digest(triangles: [[u32; 3]]) -> u64 {
  var sum: u64 = 0
  for [a, b, c] in triangles { sum = sum +% mix(a, b) +% mix(b, c) +% mix(c, a) }
  sum
}

fn mix(from: u32, to: u32) -> u64 {
  spread = ((u64(from) << 32) | u64(to)) *% 0x9e37_79b9_7f4a_7c15
  (spread ^ (spread >> 29)) *% 0xbf58_476d_1ce4_e5b9
}
