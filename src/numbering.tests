test "it agrees with a plain list of the vertices in use" (pattern: List<Bool>) {
  // Long runs are kept as runs, and short ones as a list.
  run_size = each(1, 3)
  is_used = List.filled_by(run_size * pattern.size, vertex => pattern[vertex / run_size])
  numbering = Numbering.new(is_used.size, vertex => is_used[vertex])
  used = List.filled_by(is_used.size, i => u32(i)).filter(vertex => is_used[vertex])
  expect numbering.count == used.size
  for triangle, vertex in used { expect numbering.vertex(triangle) == vertex }
  for vertex in 0..=is_used.size {
    expect numbering.triangle(u32(vertex)).map(found => Int(found)) == used.find(u32(vertex))
  }
}

test "it doesn't grow while no vertex is skipped" {
  expect Numbering.new(1000, _ => true).bytes() == 12
}
