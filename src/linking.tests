import random
import ../tests/support/plain_table { plain_opposites }
import ../tests/support/surfaces { damage, random_surface }
import ./checking { check_triangles }
import ./corners { corner_at }

const tetrahedron: List<[Vertex; 3]> = [[0, 2, 1], [0, 1, 3], [1, 2, 3], [2, 0, 3]]

test "opposite corners face the same edge from either side" {
  opposites = find_opposites(tetrahedron, 4)
  expect opposites.size == 12
  (index, slot) = (each(0..4), each(0..3))
  edge = edge_facing(tetrahedron, corner_at(u32(index), slot))
  expect edge_facing(tetrahedron, opposites[3 * index + slot])
    == Edge { from: edge.to, to: edge.from }
}

test "an open edge is named" {
  expect find_opposites(tetrahedron[1..], 4) fails :open_edge(Edge { from: 0, to: 1 })
  expect "{Problem.open_edge(Edge { from: 0, to: 1 })}"
    == "the edge from vertex 0 to vertex 1 is open: it has a triangle on only one side"
}

test "an open edge is named even if an earlier edge is bad in another way" {
  with_fin = tetrahedron + [[1, 0, 4]]
  expect find_opposites(with_fin, 5) fails :open_edge(Edge { from: 0, to: 4 })
}

test "a flipped triangle is refused" {
  var triangles = copy tetrahedron
  triangles[0] = [0, 1, 2]
  expect find_opposites(triangles, 4) fails :mixed_winding(Edge { from: 1, to: 2 })
}

test "two bodies that share an edge are refused" {
  both = tetrahedron + [[0, 4, 1], [0, 1, 5], [1, 4, 5], [4, 0, 5]]
  expect find_opposites(both, 6) fails :branching_edge(Edge { from: 1, to: 0 })
}

test "however the work is cut up, it gives the plain opposites or the plain refusal" (seed: u32) {
  var rng = random.new(seed), surface = random_surface(seed)
  for _ in 0..rng.below(3) { damage(edit surface, edit rng) }
  check_triangles(surface.triangles, surface.positions.size) catch _ { return }
  grain = Grain {
    triangles_per_chunk: 1 + rng.below(40),
    range_bits: rng.below(6),
    ranges_per_wave: 1 + rng.below(5),
    probes_per_side: rng.below(3),
  }

  opposites = find_opposites(surface.triangles, surface.positions.size, grain) catch problem {
    _ = plain_opposites(surface.triangles) catch plain_problem {
      expect problem == plain_problem
      return
    }

    panic("a sound mesh was refused")
  }

  expect opposites.map(corner => Int(index_of(corner))) == plain_opposites(surface.triangles)
}
