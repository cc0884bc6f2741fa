import random { Rng }
import walkmesh { Mesh, Problem }
import ../../demo/shapes { Shape }
import ../support/plain { count_sides, in_order, is_open, is_pinched }
import ../support/surfaces { damage, random_surface }

fn is_true_of(problem: Problem, surface: Shape) -> Bool {
  match problem {
    :missing_vertex(index, vertex) =>
      surface.triangles[index].has(vertex) and vertex >= surface.positions.size
    :repeated_vertex(index, vertex) => surface.triangles[index].count(each => each == vertex) > 1
    :open_edge(edge) => is_open(surface, edge.from, edge.to)
    :branching_edge(edge) =>
      count_sides(surface, edge.from, edge.to) + count_sides(surface, edge.to, edge.from) > 2
    :mixed_winding(edge) => count_sides(surface, edge.from, edge.to) == 2
    :flat_shell(first, second) =>
      first != second and surface.triangles[first].sorted() == surface.triangles[second].sorted()
    :pinched_vertex(vertex) => is_pinched(surface, vertex)
    :too_many_triangles | :not_finite(_) => false
  }
}

test "a damaged mesh is refused for a true reason, or comes back whole" (seed: u32) {
  var rng = random.new(seed), surface = random_surface(seed)
  for _ in 0..=rng.below(3) { damage(edit surface, edit rng) }
  has_open_edge =
    surface.triangles.any(t => [0, 1, 2].any(i => is_open(surface, t[i], t[(i + 1) % 3])))

  mesh = Mesh.new(surface.positions, surface.triangles) catch problem {
    expect is_true_of(problem, surface)
    if has_open_edge {
      expect problem is :open_edge(_) | :missing_vertex(_, _) | :repeated_vertex(_, _)
    }

    return
  }

  expect not has_open_edge
  expect in_order(mesh.triangles()) == in_order(surface.triangles)
}
