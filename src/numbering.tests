test "it agrees with a plain list of the vertices in use" (is_used: List<Bool>) {
  numbering = Numbering.new(is_used.size, vertex => is_used[vertex])
  used = List.filled_by(is_used.size, i => u32(i)).filter(vertex => is_used[vertex])
  expect numbering.count == used.size
  for triangle, vertex in used { expect numbering.vertex(triangle) == vertex }
  for vertex in 0..=is_used.size {
    expect numbering.triangle(u32(vertex)).map(found => Int(found)) == used.find(u32(vertex))
  }
}

test "it doesn't grow while no vertex is skipped" {
  expect Numbering.new(1000, _ => true).runs.size == 1
}
