import random
import vectors { Vec3 }
import walkmesh { Edge, Mesh, Problem, Triangle }
import ../../demo/shapes { Shape, flange }
import ../support/blocks { box }
import ../support/meshes { build }
import ../support/plain { in_order }
import ../support/surfaces { add_vertex, random_surface, shuffled }

fn walk_all(mesh: Mesh) -> List<[u32; 3]> {
  List.filled_by(mesh.triangle_count(), i => mesh.vertices(Triangle(u32(i))))
}

test "every triangle comes back with the same vertices and winding" (seed: u32) {
  surface = random_surface(seed)
  mesh = Mesh.new(surface.positions, surface.triangles)
  expect in_order(walk_all(mesh)) == in_order(surface.triangles)
  expect mesh.triangles() == walk_all(mesh)
  expect mesh.positions == surface.positions
}

test "vertices keep their numbers when some aren't used" (seed: u32, unused: u8) {
  var rng = random.new(seed), surface = random_surface(seed)
  for _ in 0..unused { _ = add_vertex(edit surface, edit rng) }
  surface = shuffled(surface, edit rng)
  mesh = Mesh.new(surface.positions, surface.triangles)
  expect in_order(walk_all(mesh)) == in_order(surface.triangles)
  expect mesh.triangles() == walk_all(mesh)
}

test "a mesh takes roughly half the usual space even if every other vertex is unused" {
  shape = flange(2, 20)
  positions = shape.positions.flat_map(position => [position, position])
  mesh = Mesh.new(positions, shape.triangles.map(([a, b, c]) => [2 * a, 2 * b, 2 * c]))
  expect mesh.link_bytes() <= 14 * shape.triangles.size
}

test "a box's links take a little more for each gap in its vertices' numbers" {
  expect box_without([]).link_bytes() == 156
  expect box_without([4]).link_bytes() == 168
  expect box_without([2, 5]).link_bytes() == 176
}

// Renumbers the box's vertices in order, so that they skip these numbers.
fn box_without(unused: [u32]) -> Mesh {
  var shape = box(10)
  for number in unused {
    shape.positions.insert(number, Vec3.zero())
    for edit triangle in shape.triangles {
      for edit vertex in triangle { vertex += u32(vertex >= number) }
    }
  }

  build(shape)
}

test "a hole is refused with one of its edges named" (seed: u32) {
  var surface = random_surface(seed)
  [a, b, c] = surface.triangles.remove(0)
  _ = Mesh.new(surface.positions, surface.triangles) catch :open_edge(edge) {
    expect [(b, a), (c, b), (a, c)].has((edge.from, edge.to))
    return
  }

  panic("the mesh was accepted")
}

test "two bodies that share a vertex are refused" {
  triangles: List<[u32; 3]> = [
    [0, 2, 1],
    [0, 1, 3],
    [1, 2, 3],
    [2, 0, 3],
    [4, 6, 5],
    [4, 5, 3],
    [5, 6, 3],
    [6, 4, 3],
  ]

  expect Mesh.new(List.filled(7, Vec3<F32>.zero()), triangles) fails :pinched_vertex(3)
}

test "a mesh may be empty" {
  mesh = Mesh.new(List.filled(each(0, 3), Vec3<F32>.zero()), [])
  expect mesh.triangle_count() == 0 and mesh.triangles().is_empty()
}

test "a position has to be finite, unless it isn't used" {
  var surface = random_surface(1), bad = Vec3<F32>.zero()
  bad.y = each(F32.infinity(), F32(0.0 / 0.0))
  surface.positions.push(bad)
  expect Mesh.new(surface.positions, surface.triangles).triangle_count() == surface.triangles.size

  surface.positions[2] = bad
  expect Mesh.new(surface.positions, surface.triangles) fails :not_finite(2)
}

fn refusal_text(positions: [Vec3<F32>], triangles: [[u32; 3]]) -> Text {
  _ = Mesh.new(positions, triangles) catch problem { return "{problem}" }
  panic("the mesh was accepted")
}

test "a refusal prints as a sentence" {
  var positions = box(10).positions
  closed: List<[u32; 3]> = [[0, 2, 1], [0, 1, 3], [1, 2, 3], [2, 0, 3]]
  expect refusal_text(positions[..3], closed) == "triangle 1 uses vertex 3, which has no position"
  expect refusal_text(positions[..7], closed + [[4, 5, 6], [5, 4, 3], [6, 5, 3], [4, 6, 3]])
    == "separate fans of triangles meet at vertex 3"
  expect refusal_text(positions[..4], [[0, 1, 1]]) == "triangle 0 uses vertex 1 more than once"
  expect refusal_text(positions[..3], [[0, 1, 2], [2, 1, 0]])
    == "triangles 0 and 1 lie back to back, and enclose nothing"

  positions[2].y = F32.infinity()
  expect refusal_text(positions[..4], closed) == "vertex 2 has a coordinate that isn't finite"

  (edge, named) = (Edge { from: 1, to: 0 }, "the edge from vertex 1 to vertex 0")
  expect "{Problem.branching_edge(edge)}" == "{named} has more than two triangles"
  expect "{Problem.mixed_winding(edge)}"
    == "{named} joins triangles that wind in opposite directions"
  expect "{Problem.too_many_triangles}" == "a mesh can have at most 1,073,741,824 triangles"
}
