test "a triangle needs three different vertices that exist" {
  tetrahedron: List<[Vertex; 3]> = [[0, 2, 1], [0, 1, 3], [1, 2, 3], [2, 0, 3]]
  check_triangles(tetrahedron, 4)
  expect check_triangles(tetrahedron, 3) fails :missing_vertex(1, 3)
  expect check_triangles([each([2, 2, 0], [2, 0, 2], [0, 2, 2])], 3) fails :repeated_vertex(0, 2)
}
