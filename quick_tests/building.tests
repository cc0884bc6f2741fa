import random
import vectors { Vec3 }
import walkmesh { Mesh, Triangle }
import ../demo/shapes { Shape, flange }
import ../support/plain { in_order }
import ../support/surfaces { add_vertex, random_surface, shuffled }

fn walk_all(mesh: Mesh) -> List<[u32; 3]> {
  List.filled_by(mesh.triangle_count(), i => mesh.vertices(Triangle(u32(i))))
}

test "every triangle comes back with the same vertices and winding" (seed: u32) {
  surface = random_surface(seed)
  mesh = Mesh.new(surface.positions, surface.triangles)
  expect in_order(walk_all(mesh)) == in_order(surface.triangles)
  expect mesh.triangles() == walk_all(mesh)
  expect mesh.positions == surface.positions
}

test "vertices keep their numbers when some aren't used" (seed: u32, unused: u8) {
  var rng = random.new(seed), surface = random_surface(seed)
  for _ in 0..unused { _ = add_vertex(edit surface, edit rng) }
  surface = shuffled(surface, edit rng)
  mesh = Mesh.new(surface.positions, surface.triangles)
  expect in_order(walk_all(mesh)) == in_order(surface.triangles)
  expect mesh.triangles() == walk_all(mesh)
}

test "a mesh takes roughly half the usual space even if every other vertex is unused" {
  shape = flange(2, 20)
  positions = shape.positions.flat_map(position => [position, position])
  mesh = Mesh.new(positions, shape.triangles.map(([a, b, c]) => [2 * a, 2 * b, 2 * c]))
  expect mesh.link_bytes() <= 14 * shape.triangles.size
}

test "a hole is refused with one of its edges named" (seed: u32) {
  var surface = random_surface(seed)
  [a, b, c] = surface.triangles.remove(0)
  _ = Mesh.new(surface.positions, surface.triangles) catch :open_edge(edge) {
    expect [(b, a), (c, b), (a, c)].has((edge.from, edge.to))
    return
  }

  panic("the mesh was accepted")
}

test "two bodies that share a vertex are refused" {
  triangles: List<[u32; 3]> = [
    [0, 2, 1],
    [0, 1, 3],
    [1, 2, 3],
    [2, 0, 3],
    [4, 6, 5],
    [4, 5, 3],
    [5, 6, 3],
    [6, 4, 3],
  ]

  expect Mesh.new(List.filled(7, Vec3<F32>.zero()), triangles) fails :pinched_vertex(3)
}

test "a mesh may be empty" {
  mesh = Mesh.new(List.filled(each(0, 3), Vec3<F32>.zero()), [])
  expect mesh.triangle_count() == 0 and mesh.triangles().is_empty()
}

test "a position has to be finite, unless it isn't used" {
  var surface = random_surface(1), bad = Vec3<F32>.zero()
  bad.y = each(F32.infinity(), F32(0.0 / 0.0))
  surface.positions.push(bad)
  expect Mesh.new(surface.positions, surface.triangles).triangle_count() == surface.triangles.size

  surface.positions[2] = bad
  expect Mesh.new(surface.positions, surface.triangles) fails :not_finite(2)
}
