import ../tests/support/surfaces { random_surface }
import ./linking { find_opposites }

test "each vertex is paired with one of its triangles, and no two with the same" (seed: u32) {
  surface = random_surface(seed)
  count = surface.positions.size
  anchors = find_anchors(surface.triangles, find_opposites(surface.triangles, count), count)
  for vertex, anchor in anchors { expect at_corner(surface.triangles, anchor) == vertex }
  expect Set.of(anchors.map(triangle_of)).size == count
}

test "two triangles back to back can't be paired with their three vertices" {
  triangles: List<[Vertex; 3]> = [[0, 1, 2], [2, 1, 0]]
  expect find_anchors(triangles, find_opposites(triangles, 3), 3) fails :flat_shell(0, 1)
}
